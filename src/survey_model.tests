// A slow, plain model of the survey, written from NOTES.md. It shares none of the server's code,
// and its areas and spellings were worked out by hand.
import ../share/area { Unit }

pub type Officer = ann | bo | curator
pub type Grain = rice | beans

// `plain` has no capitals or accents, and so gives the alphabetical order.
pub table Place | label: Str  | plain: Str {
  begnas        | "Begnas"    | "begnas"
  jungu         | "Jungu"     | "jungu"
  aru           | "áru khola" | "aru khola"
}

fn places_in_order() -> List<Place> { Place.all.sorted_by(it => it.plain) }

// These are in alphabetical order. The last two differ only in an accent, so they're different
// names.
pub table Word | usual: Str    | capitals: Str | untidy: Str           | tidied: Str {
  anadi        | "Ánadi"       | "ÁNADI"       | "ánadi "              | "ánadi"
  jetho        | "Jetho Budho" | "JETHO BUDHO" | " jetho \u{a0} budho" | "jetho budho"
  nep          | "Nep"         | "NEP"         | "\tnep"               | "nep"
  nep_accented | "Nếp"         | "NẾP"         | " ne\u{302}\u{301}p " | "ne\u{302}\u{301}p"
}

pub type Spelling = usual | capitals | untidy
pub data Written { word: Word, spelling: Spelling = :usual }

pub fn Written.typed(self) -> Text {
  match @spelling {
    :usual => @word.usual
    :capitals => @word.capitals
    :untidy => @word.untidy
  }
}

fn Written.shown(self) -> Text {
  if @spelling is :untidy { @word.tidied } else { @typed() }
}

// With so few sizes, varieties often tie, or fall exactly on a line. The last column is in
// billionths of a square meter.
pub table Measure | unit: Unit     | thousandths: Int | billionths: Int {
  pot             | :square_meters | 200              | 200_000_000
  bed             | :square_meters | 249_500          | 249_500_000_000
  strip           | :hectares      | 25               | 250_000_000_000
  yard            | :square_meters | 999_400          | 999_400_000_000
  terrace         | :hectares      | 100              | 1_000_000_000_000
  quarter_acre    | :acres         | 250              | 1_011_714_105_500
  field           | :acres         | 2_000            | 8_093_712_844_000
  half_acre       | :acres         | 500              | 2_023_428_211_000
  acre            | :acres         | 1_000            | 4_046_856_422_000
}

pub type Meters = Int where 1 <= it <= 2_000
pub type Land = measured(Measure) | meters(Meters)

fn Land.billionths(self) -> Int {
  match self {
    :measured(measure) => measure.billionths
    :meters(meters) => meters * 1_000_000_000
  }
}

pub data Patch { grain: Grain, name: Written, land: Land }

// `day` counts from the first day of the survey.
pub data Call { day: Int, offers_seed: Bool, patches: List<Patch> }

pub data Farm {
  officer: Officer,
  name: Text,
  place: Place,
  calls: List<Call>,  // Its visits, from the first.
}

pub fn Farm.latest(self) -> Call { @calls[@calls.size - 1] }

pub data Pairing { grain: Grain, name: Written, same_as: Written }
pub data Seed { grain: Grain, word: Word, place: Place, is_confirmed: Bool = false }

pub type Many = Int where 2 <= it <= 6
pub data Limits { many: Many = 5, large: Land = :measured(:terrace) }

// Each row has the id that the server gave it, and they're in the order that they were made.
pub data Model {
  farms: List<(Text, Farm)> = [],
  pairings: List<(Text, Pairing)> = [],
  seeds: List<(Text, Seed)> = [],
  limits: List<Limits> = [Limits {}, Limits {}],  // by Grain
  disabled: List<Officer> = [],
}

// The first name that's free for this officer there. So other officers and villages often have it.
pub fn Model.free_name(self, officer: Officer, place: Place) -> Text {
  taken = @farms.map(it => it.1).filter(it => it.officer == officer and it.place == place)
  var number = 1
  while taken.any(farm => farm.name == "Household {number}") { number += 1 }
  "Household {number}"
}

fn Model.links_of(self, grain: Grain) -> List<Pairing> {
  @pairings.map(it => it.1).filter(it => it.grain == grain)
}

// The names that a chain of these links leads to.
fn reached_from(word: Word, links: [Pairing]) -> List<Word> {
  var reached: List<Word> = [word]
  for _ in Word.all {
    for link in links {
      ends = [link.name.word, link.same_as.word]
      if ends.any(end => reached.has(end)) { reached.extend(ends) }
    }
  }

  Word.all.filter(other => reached.has(other))
}

// A variety goes by the name that its latest link led to.
fn main_name(word: Word, links: [Pairing]) -> Word {
  last = links.last() else return word
  is_linked = reached_from(word, links).has(last.name.word)
  main_name(if is_linked { last.same_as.word } else { word }, links[..links.size - 1])
}

pub fn Model.same_as(self, grain: Grain, word: Word) -> List<Word> {
  reached_from(word, @links_of(grain))
}

pub fn Call.land_under(self, grain: Grain, words: [Word]) -> Int {
  @patches
    .filter(it => it.grain == grain and words.has(it.name.word))
    .sum(it => it.land.billionths())
}

fn Farm.last_report(self, grain: Grain, words: [Word]) -> Call? {
  copy @calls.last_where(it => it.land_under(grain, words) > 0)
}

pub fn Model.growers(self, grain: Grain, words: [Word]) -> List<Farm> {
  @farms.map(it => it.1).filter(farm => farm.latest().land_under(grain, words) > 0)
}

pub fn Model.revisited(self) -> List<Farm> {
  @farms.map(it => it.1).filter(it => it.calls.size > 1)
}

fn Model.then_and_now(self, grain: Grain, words: [Word]) -> (Int, Int) {
  (
    @revisited().count(farm => farm.calls[0].land_under(grain, words) > 0),
    @revisited().count(farm => farm.latest().land_under(grain, words) > 0),
  )
}

pub fn Model.is_reported(self, grain: Grain, word: Word, place: Place) -> Bool {
  @farms.any(
    ((_, farm)) => farm.place == place and farm.calls.any(it => it.land_under(grain, [word]) > 0)
  )
}

pub fn Model.doubts(self, seed: Seed) -> Bool {
  not seed.is_confirmed and not @is_reported(seed.grain, seed.word, seed.place)
}

// The commonest spelling in the latest visits, or else in any, or else the one in the oldest link.
// It's none if the name is in none of those.
pub fn Model.spelling(self, grain: Grain, word: Word) -> Text? {
  for calls in [@farms.map(it => it.1.latest()), @farms.flat_map(it => it.1.calls)] {
    patches = calls.flat_map(it => it.patches)
    uses =
      patches.filter(it => it.grain == grain and it.name.word == word).map(it => it.name.shown())
    commonest = uses.sorted().min_by(spelling => -uses.count(it => it == spelling))
    if commonest is some(spelling) { return spelling }
  }

  @links_of(grain).flat_map(it => [it.name, it.same_as]).first_where(it => it.word == word)?.shown()
}

// One variety, as a curator should be shown it.
pub data Entry {
  grain: Grain,
  name: Text,
  other_names: List<Text>,
  households: Int,
  land: Int,
  box: Text,
  villages: List<(Text, Int, Int)>,  // Each one's name, households and land.
  then_and_now: (Int, Int),
  is_slipping: Bool,
  is_collected: Bool,
}

// It's none if nobody grows it.
pub fn Model.entry(self, grain: Grain, word: Word) -> Entry? {
  words = @same_as(grain, word)
  farms = @growers(grain, words)
  if farms.is_empty() { return none }

  main = main_name(word, @links_of(grain))
  land = farms.sum(farm => farm.latest().land_under(grain, words))
  limits = @limits[Int(grain)]
  number = if farms.size < limits.many { "few" } else { "many" }
  size = if land < farms.size * limits.large.billionths() { "small" } else { "large" }
  villages = places_in_order().map(place => {
    there = farms.filter(farm => farm.place == place)
    (Text(place.label), Int(there.size), there.sum(farm => farm.latest().land_under(grain, words)))
  })

  (then, now) = @then_and_now(grain, words)
  Entry {
    grain,
    name: try @spelling(grain, main),
    other_names: words.filter(it => it != main).filter_map(it => @spelling(grain, it)).sorted(),
    households: farms.size,
    land,
    box: "{number}_{size}",
    villages: villages.filter(it => it.1 > 0).sorted_by(it => -it.1),
    then_and_now: (then, now),
    is_slipping: then > 0 and (then - now) * 3 >= then,
    is_collected: @is_collected(grain, words),
  }
}

fn Model.is_collected(self, grain: Grain, words: [Word]) -> Bool {
  @seeds.any(it => it.1.grain == grain and words.has(it.1.word) and not @doubts(it.1))
}

// One that's no longer grown.
pub data Loss {
  grain: Grain,
  name: Text,
  other_names: List<Text>,
  villages: List<Text>,
  last_seen: Int,  // A Call's day.
  then_and_now: (Int, Int),
  is_collected: Bool,
}

pub fn Model.loss(self, grain: Grain, word: Word) -> Loss? {
  words = @same_as(grain, word)
  places = places_in_order().filter(place => words.any(it => @is_reported(grain, it, place)))
  if places.is_empty() or not @growers(grain, words).is_empty() { return none }

  main = main_name(word, @links_of(grain))
  Loss {
    grain,
    name: try @spelling(grain, main),
    other_names: words.filter(it => it != main).filter_map(it => @spelling(grain, it)).sorted(),
    villages: places.map(it => Text(it.label)),
    last_seen: try @farms.filter_map(it => it.1.last_report(grain, words)?.day).max(),
    then_and_now: @then_and_now(grain, words),
    is_collected: @is_collected(grain, words),
  }
}

// One village in "Where to find it".
pub data Lead {
  village: Text,
  households: Int,
  land: Int,
  last_seen: Int,
  seed_donors: List<Text>,
  officers: List<Text>,
}

pub fn Model.leads(self, grain: Grain, word: Word) -> List<Lead> {
  words = @same_as(grain, word)
  leads = places_in_order().filter_map(place => {
    reports = @farms
      .filter(it => it.1.place == place)
      .filter_map(((_, farm)) => (copy farm, try farm.last_report(grain, words)))
    growers = @growers(grain, words).filter(farm => farm.place == place)

    // Rule 4 in NOTES.md hides an offer that was made before the latest visit.
    offers = reports.filter(((farm, call)) => call.offers_seed and call == farm.latest())
    officers = Officer.all.filter(officer => reports.any(it => it.0.officer == officer))
    Lead {
      village: place.label,
      households: growers.size,
      land: growers.sum(farm => farm.latest().land_under(grain, words)),
      last_seen: try reports.map(it => it.1.day).max(),
      seed_donors: offers.map(it => it.0.name).sorted(),
      officers: officers
        .map(it => Text(if it is :curator { "Seed bank" } else { it.name }))
        .sorted(),
    }
  })

  leads.filter(it => it.households > 0).sorted_by(it => -it.households)
    + leads.filter(it => it.households == 0).sorted_by(it => -it.last_seen)
}

// Each variety by its main name, alphabetically by crop and name.
fn Model.alphabetical(self) -> List<(Grain, Word)> {
  [Grain.beans, :rice].flat_map(grain => {
    Word.all.filter(word => main_name(word, @links_of(grain)) == word).map(word => (grain, word))
  })
}

pub fn Model.losses(self) -> List<Loss> {
  @alphabetical().filter_map(((grain, word)) => @loss(grain, word))
}

// A billionth is finer than any two shares here differ by.
pub fn Model.slipping(self) -> List<Entry> {
  entries = @alphabetical().filter_map(((grain, word)) => @entry(grain, word))
  entries.filter(it => it.is_slipping).sorted_by(it => {
    (then, now) = it.then_and_now
    (-((then - now) * 1_000_000_000 / then), it.households)
  })
}

// Its place in the order to collect. Those that tie on this go by name, which name_order.tests
// checks.
pub fn Entry.rank(self) -> (Int, Int, Int) {
  boxes = ["few_small", "few_large", "many_small", "many_large"]
  (boxes.find(@box) else panic("that's a box"), @households, @land)
}

pub fn Model.entries(self, grain: Grain) -> List<Entry> {
  firsts = Word.all.filter(word => @same_as(grain, word)[0] == word)
  firsts.filter_map(word => @entry(grain, word))
}
