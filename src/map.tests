import ./samples { after, corridor, square, waits }
import ./warren { Setup }

test "the map shows ink beside the truth, and every kind of tunnel" {
  tunnels: List<Tunnel> = [
    Tunnel { from: 1, to: 0, passage: :sweethearts },
    Tunnel { from: 1, to: 2 },
    Tunnel { from: 0, to: 3, passage: :sweethearts },
    Tunnel { from: 2, to: 3 },
  ]

  setup = Setup { ..corridor([2, 3, 1, 12]), tunnels, aunts: [1, 3] }
  warren = after(setup, [:walk(1), :wake, :pick_up(Rabbits { grown: 1 }), :collapse(2)])
  expect draw(square, warren).join("\n") == """
    [ 8 turns to dusk, bell in 4 | 5 carrots | hat: R ]
    .- A Alcove ----------.     .- B Buttery ---[YOU]-.
    | ink 2      actual 4 |     | ink 3      actual 2 |
    | RRrr         +2 due |<~~~~| RR                  |
    | 2 over       dusk 6 |     | 1 short      dusk 2 |
    '---------------------'     '- AUNT AWAKE --------'
              ~v~                         XXX
    .- D Den -------------.     .- C Cellar ----------.
    | ink __    actual 19 |     | ink __     actual 1 |
    | 12R 7r       +7 due |=====| R                   |
    | not entered dusk 26 |     | not entered  dusk 1 |
    '- aunt asleep -------'     '---------------------'
    In all: ink 5, rabbits 27. Left alone, the inked chambers end 3 over.
    """
}

test "no kits are shown as due after the last bell" {
  picture = draw(square[..2], after(corridor([2, 2]), waits(8))).join("\n")
  expect picture.contains("4 turns to dusk, no more bells") and not picture.contains("due")
}
