// Moves as the player words them. An order such as "take 2" or "go north" only becomes an action
// when its turn comes, since its meaning depends on the orders before it.
import ./layout { Cell, Site }
import ./warren { Action, Rabbits, Warren }

pub table Direction | rows: Int | columns: Int {
  north             | -1        | 0
  south             | 1         | 0
  east              | 0         | 1
  west              | 0         | -1
}

pub type Place = chamber(Size) | toward(Direction)

// A count of none means all of them.
pub data Party { count: Size?, only_kits: Bool }

pub type Order =
  | go(Place)
  | pick_up(Party)
  | put_down(Party)
  | lure_to(Place, Party)
  | lure_from(Place, Party)
  | collapse(Place)
  | dig(Place)
  | wake
  | hush
  | gong
  | wait(turns: Size)
  | await_audit

// An order pointed in a direction that has no chamber.
pub data SolidEarth { direction: Direction }

// Returns the action that the order means now, and the number of times to do it.
pub fn Order.resolve(self, sites: [Site], warren: Warren) -> (Action, Int) {
  residents = warren.chambers[warren.here].rabbits
  action: Action = match self {
    :wait(turns) => return (:wait, turns)
    :await_audit => return (:wait, warren.turns_left())
    :go(place) => :walk(place.resolve(sites, warren))
    :collapse(place) => :collapse(place.resolve(sites, warren))
    :dig(place) => :dig(place.resolve(sites, warren))
    :pick_up(party) => :pick_up(party.among(residents))
    :put_down(party) => :put_down(party.among(warren.hat))
    :lure_to(place, party) => :lure_to(place.resolve(sites, warren), party.among(residents))
    :lure_from(place, party) => {
      from = place.resolve(sites, warren)
      :lure_from(from, party.among(warren.chambers[from].rabbits))
    }
    :wake => :wake
    :hush => :hush
    :gong => :gong
  }

  (action, 1)
}

fn Place.resolve(self, sites: [Site], warren: Warren) -> Size {
  match self {
    :chamber(at) => at
    :toward(direction) => {
      here = sites[warren.here].cell
      cell = Cell { row: here.row + direction.rows, column: here.column + direction.columns }
      sites.find_where(site => site.cell == cell) else fail SolidEarth { direction }
    }
  }
}

fn Party.among(self, rabbits: Rabbits) -> Rabbits {
  if @only_kits { return Rabbits { kits: @count else rabbits.kits } }
  if @count is some(count) { rabbits.eldest(count) } else { rabbits }
}
