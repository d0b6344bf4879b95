// Each level of sums is a route out of town. The places are real, and the fares are made up.
import ./call { Fare, People, Tender }
import ./progress { SumsLevel }

pub const stops_per_trip = 4

pub data Route {
  stops: [Text; 4],
  // What makes this route harder than the last, in the player's words.
  difficulty: Text,
  // A trip charges one of these. None is R10 or R20, since then a miscounted person would look just
  // like a dropped borrow.
  fares: List<Fare>,
  largest_group: People,
  tenders: List<Tender>,
}

pub fn Route.destination(self) -> Text { @stops[stops_per_trip - 1] }

pub fn route_at(level: SumsLevel) -> Route { routes[level - 1] }

const small_money: List<Tender> = [:twenty, :thirty, :forty, :fifty, :hundred]
const everyday_money: List<Tender> = small_money + [:sixty]
const large_money: List<Tender> = [:fifty, :sixty, :seventy, :hundred, :two_hundred]
const any_money: List<Tender> = large_money + [:hundred_and_twenty, :hundred_and_fifty]

const routes: List<Route> = [
  Route {
    stops: ["Strand Street", "Bo-Kaap", "Green Point", "Sea Point"],
    difficulty: "Easy fares, in ones and twos",
    fares: [1100, 1200, 1500],
    largest_group: 2,
    tenders: small_money,
  },
  Route {
    stops: ["Woodstock", "Salt River", "Observatory", "Mowbray"],
    difficulty: "Groups of three",
    fares: [1200, 1400, 1500],
    largest_group: 3,
    tenders: everyday_money,
  },
  Route {
    stops: ["Rondebosch", "Newlands", "Claremont", "Wynberg"],
    difficulty: "Awkward fares, and a full back row",
    fares: [1600, 1700, 1800, 1900],
    largest_group: 4,
    tenders: everyday_money,
  },
  Route {
    stops: ["Clifton", "Camps Bay", "Llandudno", "Hout Bay"],
    difficulty: "Fares over R20, and two-hundreds",
    fares: [2100, 2200, 2300, 2400],
    largest_group: 4,
    tenders: large_money,
  },
  Route {
    stops: ["Maitland", "Goodwood", "Parow", "Bellville"],
    difficulty: "Fares with fifty cents",
    fares: [2150, 2250, 2450],
    largest_group: 4,
    tenders: large_money,
  },
  Route {
    stops: ["Athlone", "Gatesville", "Hanover Park", "Mitchells Plain"],
    difficulty: "Bigger fares, and handfuls of notes",
    fares: [2650, 2750, 2850, 2950],
    largest_group: 4,
    tenders: any_money,
  },
  Route {
    stops: ["Langa", "Gugulethu", "Nyanga", "Khayelitsha"],
    difficulty: "Fares with ten-cent pieces",
    fares: [3120, 3240, 3330, 3460],
    largest_group: 4,
    tenders: any_money,
  },
  Route {
    stops: ["Milnerton", "Table View", "Melkbos", "Atlantis"],
    difficulty: "The longest run, and the worst sums",
    fares: [3780, 3890, 4370, 4680],
    largest_group: 4,
    tenders: any_money,
  },
]
