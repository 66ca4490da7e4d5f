// Plays generated surveys on the server, and compares each result with a slow, plain model that
// shares none of its code.
import calls { Seen }
import server/scenarios
import ./households
import ./links { link_rice }
import ./main { play }
import ./results
import ./team { Team, answers_of }

type Rice = anadi | bayarni | ekle | gauriya
type Meters = Int where 1 <= it <= 2_000

type Step = interview(Rice, Meters, Rice, Meters) | withdraw(u8) | link(Rice, Rice) | separate(u8)

// Both maps are by the server's ids.
data Model { farms: Map<Text, List<(Rice, Int)>> = Map(), pairs: Map<Text, (Rice, Rice)> = Map() }

fn Model.same_as(self, rice: Rice) -> List<Rice> {
  var reached: List<Rice> = [rice]
  for _ in Rice.all {
    for _, (a, b) in @pairs {
      if reached.has(a) or reached.has(b) { reached.extend([a, b]) }
    }
  }

  Rice.all.filter(other => reached.has(other))
}

fn Model.results(self) -> List<Text> {
  var lines = Set<Text>()
  for rice in Rice.all {
    names = @same_as(rice)
    areas = @farms.values()
      .map(plots => plots.filter(plot => names.has(plot.0)).sum(plot => plot.1))
      .filter(land => land > 0)
    if areas.is_empty() { continue }
    number = if areas.size < 5 { "few" } else { "many" }
    size = if areas.sum() < areas.size * 1_000 { "small" } else { "large" }
    _ = lines.add(
      "{names.map(it => Text(it.name)).join("=")} {areas.size} {areas.sum()} {number}_{size}"
    )
  }

  lines.keys().sorted()
}

fn served_results(us: Team) -> List<Text> {
  lines = us.curator.send(Server.results.overview()).varieties.map(it => {
    names = ([it.name] + it.other_names).sorted().join("=")
    "{names} {it.grown.households} {it.grown.square_meters} {it.cell.name}"
  })

  lines.sorted()
}

fn take_step(us: Team, edit model: Model, step: Step, household: Str) {
  match step {
    :interview(a, a_land, b, b_land) => {
      answers = answers_of(household, us.begnas, us.rice, [(a.name, a_land), (b.name, b_land)])
      model.farms[us.ann.send(Server.households.record(answers))] = [(a, a_land), (b, b_land)]
    }
    :withdraw(n) => {
      id = pick(model.farms.keys(), n) else return
      us.ann.send(Server.households.withdraw(Seen.of(us.ann.send(Server.households.one(id)))))
      _ = model.farms.swap_remove(id)
    }
    :link(a, b) => {
      is_known = [a, b].all(rice => {
        model.same_as(rice).size > 1 or model.farms.any((_, plots) => plots.any(it => it.0 == rice))
      })

      if is_known and not model.same_as(a).has(b) {
        model.pairs[link_rice(us, a.name, b.name)] = (a, b)
      } else {
        expect link_rice(us, a.name, b.name) fails e and e.kind is :invalid
      }
    }
    :separate(n) => {
      id = pick(model.pairs.keys(), n) else return
      us.curator.send(Server.links.separate(us.rice, id))
      _ = model.pairs.swap_remove(id)
    }
  }
}

fn pick(ids: [Text], n: u8) -> Text? {
  if ids.is_empty() { none } else { ids[Int(n) % ids.size] }
}

test "the results match the model after every step" (steps: List<Step>) with scenarios {
  set_time_limit(5m)
  play(() => {
    us = Team()
    var model = Model {}

    // Every name is reported first, so that most links can be made.
    opening = Rice.all.map(rice => Step.interview(rice, 600, :anadi, 300))
    for i, step in opening + steps {
      take_step(us, edit model, step, "Household {i}")
      expect served_results(us) == model.results()
    }
  })
}
