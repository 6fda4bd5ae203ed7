// Cities to look an offset up by. The browser knows each zone's rules.
import text_search

pub data City { name: Text, zone: Text }

// Each line has a region, and then the cities that its time zones are named for.
const zones = """
  Africa Accra Addis_Ababa Algiers Cairo Casablanca Johannesburg Kampala Kigali Kinshasa Lagos
  Africa Nairobi Tunis
  America Anchorage Bogota Buenos_Aires Caracas Chicago Denver Halifax Havana Lima Los_Angeles
  America Mexico_City Montevideo New_York Panama Phoenix Santiago St_Johns Toronto Vancouver
  Asia Almaty Baghdad Bangkok Colombo Dhaka Dubai Hong_Kong Jakarta Jerusalem Kabul Karachi
  Asia Kathmandu Kolkata Kuala_Lumpur Manila Riyadh Seoul Shanghai Singapore Taipei Tashkent
  Asia Tbilisi Tehran Tokyo Yangon
  Atlantic Reykjavik
  Australia Adelaide Brisbane Darwin Melbourne Perth Sydney
  Europe Amsterdam Athens Belgrade Berlin Brussels Bucharest Budapest Copenhagen Dublin Helsinki
  Europe Istanbul Kyiv Lisbon London Madrid Moscow Oslo Paris Prague Rome Stockholm Vienna Warsaw
  Europe Zurich
  Pacific Auckland Fiji Honolulu
  """

const other_cities = [
  ("Atlanta", "America/New_York"),
  ("Austin", "America/Chicago"),
  ("Barcelona", "Europe/Madrid"),
  ("Beijing", "Asia/Shanghai"),
  ("Bengaluru", "Asia/Kolkata"),
  ("Boston", "America/New_York"),
  ("Cape Town", "Africa/Johannesburg"),
  ("Delhi", "Asia/Kolkata"),
  ("Hanoi", "Asia/Ho_Chi_Minh"),
  ("Montréal", "America/Toronto"),
  ("Mumbai", "Asia/Kolkata"),
  ("Munich", "Europe/Berlin"),
  ("San Francisco", "America/Los_Angeles"),
  ("São Paulo", "America/Sao_Paulo"),
  ("Seattle", "America/Los_Angeles"),
  ("Washington, D.C.", "America/New_York"),
]

const all = list_cities()

fn list_cities() -> List<City> {
  var cities = other_cities.map(((name, zone)) => City { name, zone })
  for line in zones.lines() {
    parts = line.words().list()
    for place in parts[1..] {
      cities.push(City { name: place.replace("_", " "), zone: "{parts[0]}/{place}" })
    }
  }

  cities.sorted_by(city => city.name)
}

// Those that begin with the text come first, since Enter picks the first one.
pub fn matching(typed: Str) -> List<City> {
  wanted = text_search.fold(typed.trim())
  found = all.filter(city => text_search.fold(city.name).contains(wanted))
  found.sorted_by(city => not text_search.fold(city.name).starts_with(wanted))
}

pub fn named(typed: Str) -> City? {
  all.first_where(city => text_search.fold(city.name) == text_search.fold(typed))
}

expect matching("BA")[0].name == "Baghdad"
expect named("new york")?.zone == "America/New_York" and named("york") is none
