// Plays generated surveys on the server, and compares each result with survey_model.tests.
import calls { Edit, Seen }
import time
import server/scenarios { TestClient, kill, start }
import ../share/area { Area, Thousandths }
import ../share/boxes { Lines }
import ../share/interview { Interview, Plot }
import ../share/naming { key_of }
import ./account { signed_in }
import ./changes
import ./crops
import ./households
import ./leavers
import ./links { Pair, Preview }
import ./no_longer_grown { NoLongerGrown }
import ./main { play }
import ./people { id_of }
import ./results
import ./samples
import ./survey_model {
  Call, Entry, Farm, Grain, Land, Lead, Limits, Loss, Measure, Model, Officer, Pairing, Patch,
  Place, Seed, Word, Written,
}
import ./team { Team, answers_of, day, sample_of, seen_sample }
import ./varieties { Variety }
import ./variety_details
import ./villages
import ./whereabouts { Location }

data Answers { place: Place, offers_seed: Bool, first: Patch, second: Patch?, third: Patch? }

fn Answers.call(self, on_day: Int) -> Call {
  patches = [some(@first), @second, @third].filter_map(it => copy it)
  Call { day: on_day, offers_seed: @offers_seed, patches }
}

// How a visit's date compares with another's. Some of these put the visits out of order.
table Gap    | days: Int {
  same_day   | 0
  next_day   | 1
  soon       | 2
  later      | 3
  day_before | -1
}

// A return visit keeps some of the latest one's plots, as its form would, and may add another.
data Return { gap: Gap, offers_seed: Bool, keeps: (Bool, Bool, Bool), added: Patch? }

// A u8 picks one of the rows that there are.
type Step =
  | interview(Officer, Answers)
  | revisit(u8, Return)
  | correct(u8, u8, Gap, Answers)  // The second u8 picks the visit.
  | remove_visit(u8)
  | withdraw(u8)
  | leave_or_return(Officer)
  | remove_all(Officer)
  | link(Pairing)
  | separate(u8)
  | collect(Grain, Written, Place)
  | move(u8, Written)
  | confirm(u8)
  | discard(u8)
  | move_lines(Grain, Limits)
  | crash

const first_day = day("2020-01-01")

fn days_in(date: time.Date) -> Int { date.day_number() - first_day.day_number() }

data Survey { us: Team, aru: Text, model: Model = Model {} }

fn Survey.new() -> Survey {
  us = Team()
  Survey { aru: us.curator.send(Server.villages.add(Place.aru.label)), us }
}

fn Survey.client(self, officer: Officer) -> TestClient {
  match officer {
    :ann => @us.ann
    :bo => @us.bo
    :curator => @us.curator
  }
}

fn Survey.crop_id(self, grain: Grain) -> Text {
  if grain is :rice { @us.rice } else { @us.beans }
}

fn Survey.village_id(self, place: Place) -> Text {
  match place {
    :begnas => @us.begnas
    :jungu => @us.jungu
    :aru => @aru
  }
}

fn area_of(land: Land) -> Area {
  match land {
    :measured(it) => Area { amount: Thousandths.units(it.thousandths), unit: it.unit }
    :meters(meters) => Area { amount: Thousandths.units(meters * 1_000), unit: :square_meters }
  }
}

fn Survey.interview_of(self, farm: Farm, call: Call) -> Interview {
  var answers = answers_of(farm.name, @village_id(farm.place), "", [])
  answers.offers_seed = call.offers_seed
  answers.date = first_day.plus_days(call.day) else panic("that's a date")
  for id, Patch { grain, name, land } in call.patches {
    answers.plots.push(Plot {
      id,
      crop_id: @crop_id(grain),
      name: name.typed(),
      area: area_of(land),
    })
  }

  answers
}

fn Survey.household_of(self, id: Str, farm: Farm) -> households.Household {
  households.Household { id, answers: @interview_of(farm, farm.latest()), visits: farm.calls.size }
}

fn pick<T>(rows: [T], n: u8) -> Int? {
  if rows.is_empty() { none } else { Int(n) % rows.size }
}

fn Survey.take_step(edit self, step: Step) {
  match step {
    :interview(officer, answers) => @interview(officer, answers)
    :revisit(n, again) => @revisit(pick(@model.farms, n) else return, again)
    :correct(n, visit, gap, answers) =>
      @correct(pick(@model.farms, n) else return, visit, gap, answers)
    :remove_visit(n) => @remove_visit(pick(@model.farms, n) else return)
    :withdraw(n) => @withdraw(pick(@model.farms, n) else return)
    :leave_or_return(officer) => @set_disabled(officer, not @model.disabled.has(officer))
    :remove_all(officer) => @remove_all(officer)
    :link(pairing) => @link(pairing)
    :separate(n) => @separate(pick(@model.pairings, n) else return)
    :collect(grain, name, place) => @collect(grain, name, place)
    :move(n, name) => @move(pick(@model.seeds, n) else return, name)
    :confirm(n) => @confirm(pick(@model.seeds, n) else return)
    :discard(n) => @discard(pick(@model.seeds, n) else return)
    :move_lines(grain, limits) => @move_lines(grain, limits)
    :crash => crash()
  }
}

fn Survey.interview(edit self, officer: Officer, answers: Answers) {
  @set_disabled(officer, false)
  name = @model.free_name(officer, answers.place)
  farm = Farm { officer, name, place: answers.place, calls: [answers.call(0)] }
  id = @client(officer).send(Server.households.record(@interview_of(farm, farm.latest())))
  @model.farms.push((id, farm))
}

fn Survey.revisit(edit self, at: Int, again: Return) {
  (id, farm) = copy @model.farms[at]
  @set_disabled(farm.officer, false)
  var call = Call {
    day: farm.latest().day + again.gap.days,
    offers_seed: again.offers_seed,
    patches: [],
  }

  for i, kept in farm.latest().patches {
    if [again.keeps.0, again.keeps.1, again.keeps.2][i % 3] { call.patches.push(kept) }
  }

  if again.added is some(added) { call.patches.push(added) }
  visiting = Server.households.revisit(id, @interview_of(farm, call).visit())
  if again.gap.days > 0 and farm.calls.size < 30 {
    @client(farm.officer).send(visiting)
    @model.farms[at].1.calls.push(call)
  } else {
    expect @client(farm.officer).send(visiting) fails e and e.kind is :invalid
  }
}

fn Survey.correct(edit self, at: Int, visit: u8, gap: Gap, answers: Answers) {
  (id, was) = copy @model.farms[at]
  @set_disabled(was.officer, false)
  index = Int(visit) % was.calls.size
  var farm = Farm { ..was, place: answers.place }
  if farm.place != was.place { farm.name = @model.free_name(was.officer, farm.place) }
  farm.calls[index] = answers.call(was.calls[index].day + gap.days)

  change = Edit.of(@interview_of(was, was.calls[index]), @interview_of(farm, farm.calls[index]))
  correcting = Server.households.correct(id, index + 1, change)
  days = farm.calls.map(it => it.day)
  if days == Set.of(days).keys().sorted() {
    _ = @client(farm.officer).send(correcting)
    @model.farms[at] = (id, farm)
  } else {
    expect @client(farm.officer).send(correcting) fails e and e.kind is :invalid
  }
}

fn Survey.remove_visit(edit self, at: Int) {
  (id, farm) = copy @model.farms[at]
  @set_disabled(farm.officer, false)
  removing = Server.households.remove_latest_visit(Seen.of(@household_of(id, farm)))
  if farm.calls.size > 1 {
    @client(farm.officer).send(removing)
    _ = @model.farms[at].1.calls.pop()
  } else {
    expect @client(farm.officer).send(removing) fails e and e.kind is :invalid
  }
}

// The curator can't disable themselves. Someone who's enabled again has to sign in afresh.
fn Survey.set_disabled(edit self, officer: Officer, is_disabled: Bool) {
  if officer is :curator or @model.disabled.has(officer) == is_disabled { return }
  @us.curator.send(Server.people.set_disabled(id_of(@us.curator, officer.name), is_disabled))
  if is_disabled {
    @model.disabled.push(officer)
  } else {
    @model.disabled.retain(other => other != officer)
    if officer is :ann { @us.ann = signed_in("ann") } else { @us.bo = signed_in("bo") }
  }
}

// Every household can withdraw, through its officer or else through a curator.
fn Survey.withdraw(edit self, at: Int) {
  (id, farm) = @model.farms.remove(at)
  if @model.disabled.has(farm.officer) {
    (officer_id, village_id) = (id_of(@us.curator, farm.officer.name), @village_id(farm.place))
    @us.curator.send(Server.leavers.withdraw_household(officer_id, village_id, farm.name))
  } else {
    seen = Seen.of(@household_of(id, farm))
    @client(farm.officer).send(Server.households.withdraw(seen))
  }
}

fn Survey.remove_all(edit self, officer: Officer) {
  theirs = @model.farms.count(it => it.1.officer == officer)
  leaver = leavers.Leaver { id: id_of(@us.curator, officer.name), households: theirs }
  removing = Server.leavers.remove_all(Seen.of(leaver))
  if @model.disabled.has(officer) {
    expect @us.curator.send(Server.leavers.find(leaver.id)) == leaver
    @us.curator.send(removing)
    @model.farms.retain(it => it.1.officer != officer)
  } else {
    expect @us.curator.send(removing) fails e and e.kind is :invalid
  }
}

fn Survey.link(edit self, pairing: Pairing) {
  Pairing { grain, name, same_as } = pairing
  is_known = [name, same_as].all(it => @model.spelling(grain, it.word) is not none)
  if is_known and not @model.same_as(grain, name.word).has(same_as.word) {
    preview = @preview(pairing)
    id = @us.curator.send(Server.links.link(Seen.of(preview.proposal), ""))
    @model.pairings.push((id, pairing))
    expect preview.together.map(entry_of) == @model.entry(grain, name.word)
  } else {
    expect @preview(pairing) fails e and e.kind is :invalid
  }
}

fn Survey.preview(self, pairing: Pairing) -> Preview {
  Pairing { grain, name, same_as } = pairing
  pair = Pair { crop_id: @crop_id(grain), name: name.typed(), same_as: same_as.typed() }
  @us.curator.send(Server.links.preview(pair))
}

fn Survey.separate(edit self, at: Int) {
  (id, pairing) = @model.pairings.remove(at)
  @us.curator.send(Server.links.separate(@crop_id(pairing.grain), id))
}

fn Survey.collect(edit self, grain: Grain, name: Written, place: Place) {
  recording = Server.samples.record(@crop_id(grain), sample_of(name.typed(), @village_id(place)))
  if @model.is_reported(grain, name.word, place) {
    @model.seeds.push((@us.curator.send(recording), Seed { grain, word: name.word, place }))
  } else {
    expect @us.curator.send(recording) fails e and e.kind is :invalid
  }
}

fn Survey.move(edit self, at: Int, name: Written) {
  (id, seed) = copy @model.seeds[at]
  reported = Word.all.filter(word => @model.is_reported(seed.grain, word, seed.place))
  offered =
    @us.curator.send(Server.samples.names_in_village(@crop_id(seed.grain), @village_id(seed.place)))
  expect offered.sorted() == reported.filter_map(it => @model.spelling(seed.grain, it)).sorted()

  moving = Server.samples.move(seen_sample(@us.curator, id), name.typed())
  if @model.doubts(seed) and reported.has(name.word) {
    @us.curator.send(moving)
    @model.seeds[at].1.word = name.word
  } else {
    expect @us.curator.send(moving) fails e and e.kind is :invalid
  }
}

fn Survey.confirm(edit self, at: Int) {
  confirming = Server.samples.confirm(seen_sample(@us.curator, @model.seeds[at].0))
  if @model.doubts(@model.seeds[at].1) {
    @us.curator.send(confirming)
    @model.seeds[at].1.is_confirmed = true
  } else {
    expect @us.curator.send(confirming) fails e and e.kind is :invalid
  }
}

fn Survey.discard(edit self, at: Int) {
  (id, seed) = @model.seeds.remove(at)
  @us.curator.send(Server.samples.remove(@crop_id(seed.grain), id))
}

fn Survey.move_lines(edit self, grain: Grain, limits: Limits) {
  change = Edit.of(details_of(grain, @model.limits[Int(grain)]), details_of(grain, limits))
  _ = @us.curator.send(Server.crops.update(@crop_id(grain), change))
  @model.limits[Int(grain)] = limits
}

fn crash() {
  kill()
  start([])
}

fn details_of(grain: Grain, limits: Limits) -> crops.Details {
  crops.Details {
    name: if grain is :rice { "Rice" } else { "Beans" },
    lines: Lines { many_households: limits.many, large_plot: area_of(limits.large) },
  }
}

fn grain_of(crop: crops.Crop) -> Grain {
  Grain.from_name(crop.name.lower_ascii()) else panic("that's one of the crops")
}

fn loss_of(variety: NoLongerGrown) -> Loss {
  Loss {
    grain: grain_of(variety.crop),
    name: variety.name,
    other_names: variety.other_names.sorted(),
    villages: variety.villages.map(it => it.name),
    last_seen: days_in(variety.last_seen),
    then_and_now: (variety.trend.then, variety.trend.now),
    is_collected: variety.is_collected,
  }
}

fn lead_of(location: Location) -> Lead {
  Lead {
    village: location.village,
    households: location.grown.households,
    land: Int(location.grown.land),
    last_seen: days_in(location.last_seen),
    seed_donors: location.seed_donors.sorted(),
    officers: location.officers.sorted(),
  }
}

fn entry_of(variety: Variety) -> Entry {
  Entry {
    grain: grain_of(variety.crop),
    name: variety.name,
    other_names: variety.other_names.sorted(),
    households: variety.grown.households,
    land: Int(variety.grown.land),
    box: variety.cell.name,
    villages: variety.villages.map(it => (it.name, it.grown.households, Int(it.grown.land))),
    then_and_now: (variety.trend.then, variety.trend.now),
    is_slipping: variety.is_slipping,
    is_collected: variety.is_collected,
  }
}

fn expect_same_list(served: [Variety], modeled: [Entry]) {
  entries = served.map(entry_of)
  expect entries.sorted_by(it => (Int(it.grain), it.name[..]))
    == modeled.sorted_by(it => (Int(it.grain), it.name[..]))
  expect entries.map(it => it.rank()) == modeled.map(it => it.rank()).sorted()
}

fn Survey.expect_same_results(self) {
  overview = @us.curator.send(Server.results.overview())
  expect overview.households == @model.farms.size
  expect_same_list(overview.varieties, Grain.all.flat_map(grain => @model.entries(grain)))
  for grain in Grain.all {
    served = @us.curator.send(Server.results.of_crop(@crop_id(grain))) else panic("it has crops")
    expect served.households == @model.growers(grain, Word.all).size
    expect_same_list(served.varieties, @model.entries(grain))
  }

  changed = @us.curator.send(Server.changes.overview())
  expect (changed.revisited, changed.households) == (@model.revisited().size, @model.farms.size)
  expect changed.slipping.map(entry_of) == @model.slipping()
  expect changed.no_longer_grown.map(loss_of) == @model.losses()
  @expect_same_samples(@us.curator.send(Server.samples.list()), @model.seeds)
}

fn Survey.expect_same_samples(self, served: [samples.ShownSample], seeds: [(Text, Seed)]) {
  expect served.map(it => (it.id, key_of(it.name), it.village, it.is_in_doubt)).sorted()
    == seeds
      .map(((id, it)) => (id, key_of(it.word.usual), Text(it.place.label), @model.doubts(it)))
      .sorted()
}

// A variety's own screen, found by any of its names. It names only those who offer seed.
fn Survey.expect_same_details(self, grain: Grain, word: Word) {
  asking = Server.variety_details.by_name(@crop_id(grain), word.capitals)
  (entry, loss) = (@model.entry(grain, word), @model.loss(grain, word))
  if entry is none and loss is none {
    expect @us.curator.send(asking) fails e and e.kind is :not_found
    return
  }

  details = @us.curator.send(asking)
  match details.standing {
    :grown(variety) => expect entry_of(variety) == entry
    :no_longer_grown(variety) => expect loss_of(variety) == loss
  }

  words = @model.same_as(grain, word)
  seeds = @model.seeds.filter(it => it.1.grain == grain and words.has(it.1.word))
  @expect_same_samples(details.samples, seeds)
  expect details.locations.map(lead_of) == @model.leads(grain, word)
  for place in Place.all {
    donors =
      @model.growers(grain, words).filter(it => it.place == place and it.latest().offers_seed)
    named =
      details.locations.filter(it => it.id == @village_id(place)).flat_map(it => it.seed_donors)
    expect named.sorted() == donors.map(farm => farm.name).sorted()

    heard = words.filter(it => @model.is_reported(grain, it, place))
    expect details.sources.filter(it => it.village == place.label).flat_map(it => it.names)
      == heard.filter_map(it => @model.spelling(grain, it))
  }

  // Each name also keeps the figures that it would have if it were separated.
  own_figures = words.map(it => {
    farms = @model.growers(grain, [it])
    (
      @model.spelling(grain, it) else "",
      Int(farms.size),
      farms.sum(farm => farm.latest().land_under(grain, [it])),
    )
  })

  expect details.names.map(it => (it.name, it.grown.households, Int(it.grown.land))).sorted()
    == own_figures.sorted()
}

// An officer has all of their own households and visits, just as they wrote them, and no others.
fn Survey.expect_own_households(edit self, officer: Officer) {
  @set_disabled(officer, false)
  served = @client(officer).send(Server.households.mine())
  own = @model.farms.filter(it => it.1.officer == officer)
  expect served.sorted_by(it => it.id[..])
    == own.map(it => @household_of(it.0, it.1)).sorted_by(it => it.id[..])
  for (id, farm) in own {
    expect @client(officer).send(Server.households.visits_to(id))
      == farm.calls.map(call => @interview_of(farm, call).visit())
  }
}

fn patch(grain: Grain, word: Word, measure: Measure) -> Patch {
  Patch { grain, name: Written { word }, land: :measured(measure) }
}

// Every name is reported first, so that most links can be made, and all four boxes are in use.
fn opening() -> List<Step> {
  var steps: List<Step> = [:move_lines(:beans, Limits { many: 2, large: :measured(:strip) })]
  for i, word in Word.all {
    steps.push(:interview(Officer.all[i % 2], Answers {
      place: Place.all[i % 3],
      offers_seed: i % 2 == 0,
      first: patch(:rice, word, Measure.all[2 * i]),
      second: patch(:rice, :anadi, :bed),
      third: patch(:beans, Word.all[i / 2 + 1], Measure.all[i]),
    }))
  }

  steps
}

test "the results match the model after every step" (steps: List<Step>) with scenarios {
  set_time_limit(5m)
  play(() => {
    var survey = Survey()
    for step in opening() + steps {
      survey.take_step(step)
      survey.expect_same_results()
    }

    for officer in Officer.all { survey.expect_own_households(officer) }
    for grain in Grain.all {
      for word in Word.all { survey.expect_same_details(grain, word) }
    }
  })
}

test "every household can withdraw, whoever has left, and no other goes with it" (
  leavers: List<Officer>,
  order: List<u8>,
) with scenarios {
  set_time_limit(5m)
  play(() => {
    var survey = Survey()
    for step in opening() + opening() { survey.take_step(step) }
    for officer in leavers { survey.set_disabled(officer, true) }
    for n in order { survey.take_step(:withdraw(n)) }
    survey.expect_same_results()
    for officer in Officer.all { survey.expect_own_households(officer) }
  })
}

// Few of the surveys above have a sample whose village then stops reporting its name.
test "the results match the model when a sampled household changes its answers or withdraws" (
  n: u8,
  correction: Answers?,
  steps: List<Step>,
) with scenarios {
  set_time_limit(5m)
  play(() => {
    var survey = Survey()
    for step in opening() { survey.take_step(step) }
    (_, farm) = copy survey.model.farms[Int(n) % survey.model.farms.size]
    for it in farm.latest().patches { survey.take_step(:collect(it.grain, it.name, farm.place)) }
    change: Step = if correction is some(answers) {
      :correct(n, 0, :same_day, answers)
    } else {
      :withdraw(n)
    }

    for step in [change] + steps {
      survey.take_step(step)
      survey.expect_same_results()
    }

    for it in farm.latest().patches { survey.expect_same_details(it.grain, it.name.word) }
  })
}

// Few of the surveys above have revisited enough households for several varieties to slip or go.
test "the results match the model once every household has been revisited" (
  returns: [Return; 8],
  steps: List<Step>,
) with scenarios {
  set_time_limit(5m)
  play(() => {
    var survey = Survey()
    for step in opening() + opening() { survey.take_step(step) }
    for at, again in returns { survey.revisit(at, Return { ..again, gap: :soon }) }
    survey.expect_same_results()
    for step in steps {
      survey.take_step(step)
      survey.expect_same_results()
    }

    for officer in Officer.all { survey.expect_own_households(officer) }
    for grain in Grain.all {
      for word in Word.all { survey.expect_same_details(grain, word) }
    }
  })
}
