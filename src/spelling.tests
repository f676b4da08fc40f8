expect phrases_to_audit([:wait, :wait, :wake, :wait, :walk(1), :wait])
  == ["wait 2", "wake", "wait", "go B", "audit"]

expect phrases_to_audit([:wait, :wait]) == ["audit"]
expect phrases([:wait, :gong, :gong, :wait, :wait]) == ["wait", "gong", "gong", "wait 2"]
