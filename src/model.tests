// Plays generated surveys on the server, and compares each result with survey_model.tests.
import calls { Edit, Seen }
import server/scenarios { TestClient, kill, start }
import ../share/area { Area, Thousandths }
import ../share/boxes { Lines }
import ../share/interview { Interview, Plot }
import ../share/naming { key_of }
import ./account { signed_in }
import ./crops
import ./households
import ./leavers
import ./links { Pair, Preview }
import ./main { play }
import ./people { id_of }
import ./results
import ./samples { sample_of, seen_sample }
import ./survey_model {
  Entry, Farm, Grain, Land, Limits, Measure, Model, Officer, Pairing, Patch, Place, Seed, Word,
  Written,
}
import ./team { Team, answers_of }
import ./varieties { Variety }
import ./variety_details
import ./villages

data Answers { place: Place, offers_seed: Bool, first: Patch, second: Patch?, third: Patch? }

fn Answers.farm(self, officer: Officer, name: Str) -> Farm {
  patches = [some(@first), @second, @third].filter_map(it => copy it)
  Farm { officer, name, place: @place, offers_seed: @offers_seed, patches }
}

// A u8 picks one of the rows that there are.
type Step =
  | interview(Officer, Answers)
  | correct(u8, Answers)
  | withdraw(u8)
  | leave_or_return(Officer)
  | remove_all(Officer)
  | link(Pairing)
  | separate(u8)
  | collect(Grain, Written, Place)
  | move(u8, Written)
  | confirm(u8)
  | discard(u8)
  | move_lines(Grain, Limits)
  | crash

data Survey { us: Team, aru: Text, model: Model = Model {} }

fn Survey.new() -> Survey {
  us = Team()
  Survey { aru: us.curator.send(Server.villages.add(Place.aru.label)), us }
}

fn Survey.client(self, officer: Officer) -> TestClient {
  match officer {
    :ann => @us.ann
    :bo => @us.bo
    :curator => @us.curator
  }
}

fn Survey.crop_id(self, grain: Grain) -> Text {
  if grain is :rice { @us.rice } else { @us.beans }
}

fn Survey.village_id(self, place: Place) -> Text {
  match place {
    :begnas => @us.begnas
    :jungu => @us.jungu
    :aru => @aru
  }
}

fn area_of(land: Land) -> Area {
  match land {
    :measured(it) => Area { amount: Thousandths.units(it.thousandths), unit: it.unit }
    :meters(meters) => Area { amount: Thousandths.units(meters * 1_000), unit: :square_meters }
  }
}

fn Survey.interview_of(self, farm: Farm) -> Interview {
  var answers = answers_of(farm.name, @village_id(farm.place), "", [])
  answers.offers_seed = farm.offers_seed
  for id, Patch { grain, name, land } in farm.patches {
    answers.plots.push(Plot {
      id,
      crop_id: @crop_id(grain),
      name: name.typed(),
      area: area_of(land),
    })
  }

  answers
}

fn pick<T>(rows: [T], n: u8) -> Int? {
  if rows.is_empty() { none } else { Int(n) % rows.size }
}

fn Survey.take_step(edit self, step: Step) {
  curator = copy @us.curator
  match step {
    :interview(officer, answers) => {
      @set_disabled(officer, false)
      farm = answers.farm(officer, @model.free_name(officer, answers.place))
      id = @client(officer).send(Server.households.record(@interview_of(farm)))
      @model.farms.push((id, farm))
    }
    :correct(n, answers) => {
      at = pick(@model.farms, n) else return
      (id, was) = copy @model.farms[at]
      @set_disabled(was.officer, false)
      name = if answers.place == was.place {
        copy was.name
      } else {
        @model.free_name(was.officer, answers.place)
      }

      farm = answers.farm(was.officer, name)
      change = Edit.of(@interview_of(was), @interview_of(farm))
      _ = @client(farm.officer).send(Server.households.correct(id, 1, change))
      @model.farms[at] = (id, farm)
    }
    :withdraw(n) => @withdraw(pick(@model.farms, n) else return)
    :leave_or_return(officer) => @set_disabled(officer, not @model.disabled.has(officer))
    :remove_all(officer) => {
      theirs = @model.farms.count(it => it.1.officer == officer)
      leaver = leavers.Leaver { id: id_of(curator, officer.name), households: theirs }
      if @model.disabled.has(officer) {
        expect curator.send(Server.leavers.find(leaver.id)) == leaver
        curator.send(Server.leavers.remove_all(Seen.of(leaver)))
        @model.farms.retain(it => it.1.officer != officer)
      } else {
        expect curator.send(Server.leavers.remove_all(Seen.of(leaver))) fails e
          and e.kind is :invalid
      }
    }
    :link(pairing) => {
      Pairing { grain, name, same_as } = pairing
      is_known = [name, same_as].all(it => @model.spelling(grain, it.word) is not none)
      if is_known and not @model.same_as(grain, name.word).has(same_as.word) {
        preview = @preview(pairing)
        id = curator.send(Server.links.link(Seen.of(preview.proposal), ""))
        @model.pairings.push((id, pairing))
        expect preview.together.map(entry_of) == @model.entry(grain, name.word)
      } else {
        expect @preview(pairing) fails e and e.kind is :invalid
      }
    }
    :separate(n) => {
      (id, pairing) = @model.pairings.remove(pick(@model.pairings, n) else return)
      curator.send(Server.links.separate(@crop_id(pairing.grain), id))
    }
    :collect(grain, name, place) => {
      recording =
        Server.samples.record(@crop_id(grain), sample_of(name.typed(), @village_id(place)))
      if @model.is_reported(grain, name.word, place) {
        @model.seeds.push((curator.send(recording), Seed { grain, word: name.word, place }))
      } else {
        expect curator.send(recording) fails e and e.kind is :invalid
      }
    }
    :move(n, name) => {
      at = pick(@model.seeds, n) else return
      (id, seed) = copy @model.seeds[at]
      reported = Word.all.filter(word => @model.is_reported(seed.grain, word, seed.place))
      offered =
        curator.send(Server.samples.names_in_village(@crop_id(seed.grain), @village_id(seed.place)))
      expect offered.sorted() == reported.filter_map(it => @model.spelling(seed.grain, it)).sorted()

      moving = Server.samples.move(seen_sample(curator, id), name.typed())
      if @model.doubts(seed) and reported.has(name.word) {
        curator.send(moving)
        @model.seeds[at].1.word = name.word
      } else {
        expect curator.send(moving) fails e and e.kind is :invalid
      }
    }
    :confirm(n) => {
      at = pick(@model.seeds, n) else return
      confirming = Server.samples.confirm(seen_sample(curator, @model.seeds[at].0))
      if @model.doubts(@model.seeds[at].1) {
        curator.send(confirming)
        @model.seeds[at].1.is_confirmed = true
      } else {
        expect curator.send(confirming) fails e and e.kind is :invalid
      }
    }
    :discard(n) => {
      (id, seed) = @model.seeds.remove(pick(@model.seeds, n) else return)
      curator.send(Server.samples.remove(@crop_id(seed.grain), id))
    }
    :move_lines(grain, limits) => {
      change = Edit.of(details_of(grain, @model.limits[Int(grain)]), details_of(grain, limits))
      _ = curator.send(Server.crops.update(@crop_id(grain), change))
      @model.limits[Int(grain)] = limits
    }
    :crash => {
      kill()
      start([])
    }
  }
}

// The curator can't disable themselves. Someone who's enabled again has to sign in afresh.
fn Survey.set_disabled(edit self, officer: Officer, is_disabled: Bool) {
  if officer is :curator or @model.disabled.has(officer) == is_disabled { return }
  @us.curator.send(Server.people.set_disabled(id_of(@us.curator, officer.name), is_disabled))
  if is_disabled {
    @model.disabled.push(officer)
  } else {
    @model.disabled.retain(other => other != officer)
    if officer is :ann { @us.ann = signed_in("ann") } else { @us.bo = signed_in("bo") }
  }
}

// Every household can withdraw, through its officer or else through a curator.
fn Survey.withdraw(edit self, at: Int) {
  (id, farm) = @model.farms.remove(at)
  if @model.disabled.has(farm.officer) {
    (officer_id, village_id) = (id_of(@us.curator, farm.officer.name), @village_id(farm.place))
    @us.curator.send(Server.leavers.withdraw_household(officer_id, village_id, farm.name))
  } else {
    seen = Seen.of(households.Household { id, answers: @interview_of(farm), visits: 1 })
    @client(farm.officer).send(Server.households.withdraw(seen))
  }
}

fn Survey.preview(self, pairing: Pairing) -> Preview {
  Pairing { grain, name, same_as } = pairing
  pair = Pair { crop_id: @crop_id(grain), name: name.typed(), same_as: same_as.typed() }
  @us.curator.send(Server.links.preview(pair))
}

fn details_of(grain: Grain, limits: Limits) -> crops.Details {
  crops.Details {
    name: if grain is :rice { "Rice" } else { "Beans" },
    lines: Lines { many_households: limits.many, large_plot: area_of(limits.large) },
  }
}

fn entry_of(variety: Variety) -> Entry {
  Entry {
    grain: Grain.from_name(variety.crop.name.lower_ascii()) else panic("that's one of the crops"),
    name: variety.name,
    other_names: variety.other_names.sorted(),
    households: variety.grown.households,
    land: Int(variety.grown.land),
    box: variety.cell.name,
    villages: variety.villages.map(it => (it.name, it.grown.households, Int(it.grown.land))),
    is_collected: variety.is_collected,
  }
}

fn expect_same_list(served: [Variety], modeled: [Entry]) {
  entries = served.map(entry_of)
  expect entries.sorted_by(it => (Int(it.grain), it.name[..]))
    == modeled.sorted_by(it => (Int(it.grain), it.name[..]))
  expect entries.map(it => it.rank()) == modeled.map(it => it.rank()).sorted()
}

fn Survey.expect_same_results(self) {
  overview = @us.curator.send(Server.results.overview())
  expect overview.households == @model.farms.size
  expect_same_list(overview.varieties, Grain.all.flat_map(grain => @model.entries(grain)))
  for grain in Grain.all {
    served = @us.curator.send(Server.results.of_crop(@crop_id(grain))) else panic("it has crops")
    expect served.households == @model.growers(grain, Word.all).size
    expect_same_list(served.varieties, @model.entries(grain))
  }

  @expect_same_samples(@us.curator.send(Server.samples.list()), @model.seeds)
}

fn Survey.expect_same_samples(self, served: [samples.ShownSample], seeds: [(Text, Seed)]) {
  expect served.map(it => (it.id, key_of(it.name), it.village, it.is_in_doubt)).sorted()
    == seeds
      .map(((id, it)) => (id, key_of(it.word.usual), Text(it.place.label), @model.doubts(it)))
      .sorted()
}

// A variety's own screen, found by any of its names. It names only those who offer seed.
fn Survey.expect_same_details(self, grain: Grain, word: Word) {
  asking = Server.variety_details.by_name(@crop_id(grain), word.capitals)
  modeled = @model.entry(grain, word) else {
    expect @us.curator.send(asking) fails e and e.kind is :not_found
    return
  }

  details = @us.curator.send(asking)
  expect details.standing is :grown(variety) and entry_of(variety) == modeled
  words = @model.same_as(grain, word)
  seeds = @model.seeds.filter(it => it.1.grain == grain and words.has(it.1.word))
  @expect_same_samples(details.samples, seeds)
  for place in Place.all {
    donors = @model.growers(grain, words).filter(it => it.place == place and it.offers_seed)
    named = details.contacts.get(@village_id(place))?.seed_donors else []
    expect named.sorted() == donors.map(farm => farm.name).sorted()
  }

  // Each name also keeps the figures that it would have if it were separated.
  own_figures = words.map(it => {
    farms = @model.growers(grain, [it])
    (
      @model.spelling(grain, it) else "",
      Int(farms.size),
      farms.sum(farm => farm.land_under(grain, [it])),
    )
  })

  expect details.names.map(it => (it.name, it.grown.households, Int(it.grown.land))).sorted()
    == own_figures.sorted()
}

// An officer has all of their own interviews, just as they wrote them, and no others.
fn Survey.expect_own_households(edit self, officer: Officer) {
  @set_disabled(officer, false)
  served = @client(officer).send(Server.households.mine())
  own = @model.farms.filter(it => it.1.officer == officer)
  expect Map.of(served, it => (it.id, it.answers)) == Map.of(own, it => (it.0, @interview_of(it.1)))
}

fn patch(grain: Grain, word: Word, measure: Measure) -> Patch {
  Patch { grain, name: Written { word }, land: :measured(measure) }
}

// Every name is reported first, so that most links can be made, and all four boxes are in use.
fn opening() -> List<Step> {
  var steps: List<Step> = [:move_lines(:beans, Limits { many: 2, large: :measured(:strip) })]
  for i, word in Word.all {
    steps.push(:interview(Officer.all[i % 2], Answers {
      place: Place.all[i % 3],
      offers_seed: i % 2 == 0,
      first: patch(:rice, word, Measure.all[2 * i]),
      second: patch(:rice, :anadi, :bed),
      third: patch(:beans, Word.all[i / 2 + 1], Measure.all[i]),
    }))
  }

  steps
}

test "the results match the model after every step" (steps: List<Step>) with scenarios {
  set_time_limit(5m)
  play(() => {
    var survey = Survey()
    for step in opening() + steps {
      survey.take_step(step)
      survey.expect_same_results()
    }

    for officer in Officer.all { survey.expect_own_households(officer) }
    for grain in Grain.all {
      for word in Word.all { survey.expect_same_details(grain, word) }
    }
  })
}

test "every household can withdraw, whoever has left, and no other goes with it" (
  leavers: List<Officer>,
  order: List<u8>,
) with scenarios {
  set_time_limit(5m)
  play(() => {
    var survey = Survey()
    for step in opening() + opening() { survey.take_step(step) }
    for officer in leavers { survey.set_disabled(officer, true) }
    for n in order { survey.take_step(:withdraw(n)) }
    survey.expect_same_results()
    for officer in Officer.all { survey.expect_own_households(officer) }
  })
}

// Few of the surveys above have a sample whose village then stops reporting its name.
test "the results match the model when a sampled household changes its answers or withdraws" (
  n: u8,
  correction: Answers?,
  steps: List<Step>,
) with scenarios {
  set_time_limit(5m)
  play(() => {
    var survey = Survey()
    for step in opening() { survey.take_step(step) }
    (_, farm) = copy survey.model.farms[Int(n) % survey.model.farms.size]
    for it in farm.patches { survey.take_step(:collect(it.grain, it.name, farm.place)) }
    change: Step = if correction is some(answers) { :correct(n, answers) } else { :withdraw(n) }
    for step in [change] + steps {
      survey.take_step(step)
      survey.expect_same_results()
    }

    for it in farm.patches { survey.expect_same_details(it.grain, it.name.word) }
  })
}
