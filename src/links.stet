// Linking local names, and separating them again. A link is a row of its own, and changes no
// interview, so removing it leaves the survey as if it had never been made.
import calls { Seen }
import json { Json }
import server/backend { Staff, Tx }
import ../share/interview { Remark }
import ../share/naming { Name, key_of }
import ./crop_survey { CropSurvey }
import ./no_longer_grown { NoLongerGrown }
import ./state { Link, State }
import ./varieties { Variety }

// Says that `name` is another name for `same_as`.
pub data Pair { crop_id: Text, name: Name, same_as: Name }

// What a curator decides on. Either name may bring others with it, so `name_keys` has them all.
pub data Proposal { pair: Pair, name_keys: List<Text> }

// Each of the two varieties is in `apart` or in `no_longer_grown`, unless every household that
// reported it has withdrawn. `together` is none if nobody grows either.
pub data Preview {
  proposal: Proposal,
  apart: List<Variety>,
  no_longer_grown: List<NoLongerGrown>,
  together: Variety?,
}

// Callers already know the field by this name.
pub Preview is Json { no_longer_grown as "lost" }

// Shows what linking would do, and saves nothing.
export query preview(curator: Staff, db: State, pair: Pair) -> Preview {
  survey = CropSurvey(db, curator, pair.crop_id)
  proposal = propose(survey, pair)
  var joined = copy survey.names
  joined.join(key_of(pair.name), key_of(pair.same_as))

  both = [survey.variety_called(pair.name), survey.variety_called(pair.same_as)]
  together = copy varieties.of_crop(survey, joined).first_where(it => both.has(it.name_key))
  grown = varieties.of_crop(survey, survey.names)
  apart = grown.filter(it => both.has(it.name_key))
  Preview {
    proposal,
    apart,
    no_longer_grown: no_longer_grown.among(survey, survey.names, grown, it => both.has(it)),
    together,
  }
}

export mutation link(
  curator: Staff,
  edit db: State,
  edit tx: Tx,
  seen: Seen<Proposal>,
  reason: Remark,
) -> Text {
  // It saves the two names that were asked for, and changes no other link.
  claim if succeeds {
    Pair { crop_id, name, same_as } = seen.value.pair
    db.links.row((crop_id, result)) is some(saved)
      and saved.name == name
      and saved.same_as == same_as
      and db.links.differs_only_at((old db).links, (crop_id, result))
  }

  // If two names were linked by two routes, removing this link wouldn't separate them.
  claim if succeeds {
    any saved: CropSurvey {
      saved.is_read_from(old db, seen.value.pair.crop_id) and are_apart(saved, seen.value.pair)
    }
  }

  pair = seen.value.pair
  seen.check_unchanged(propose(CropSurvey(db, curator, pair.crop_id), pair))
  id = tx.new_id()
  made = Link { name: pair.name, same_as: pair.same_as, reason, curator_id: curator.id, at: tx.now }
  db.links.insert((pair.crop_id, id), made)
  id
}

// A link is never edited, so its id says just what the curator saw.
export mutation separate(_: Staff, edit db: State, crop_id: Text, id: Text) {
  // Any link can be separated, and the rest are kept.
  claim succeeds == ((old db).links.row((crop_id, id)) is not none)
  claim db.links.row((crop_id, id)) is none
    and db.links.differs_only_at((old db).links, (crop_id, id))

  if not db.links.has((crop_id, id)) {
    fail calls.not_found("Those names have already been separated.")
  }

  db.links.remove((crop_id, id))
}

spec fn are_apart(survey: CropSurvey, pair: Pair) -> Bool {
  survey.names.variety_of(key_of(pair.name)) != survey.names.variety_of(key_of(pair.same_as))
}

fn propose(survey: CropSurvey, pair: Pair) -> Proposal {
  claim if succeeds { are_apart(survey, pair) }

  for name in [pair.name, pair.same_as] {
    if not survey.spellings.has(key_of(name)) {
      fail calls.invalid("No household reports the name {name} for {survey.crop.name}.")
    }
  }

  (first, second) = (survey.variety_called(pair.name), survey.variety_called(pair.same_as))
  if first == second {
    fail calls.invalid("{pair.name} and {pair.same_as} are already counted as one variety.")
  }

  name_keys = survey.spellings.keys().filter(it => [first, second].has(survey.names.variety_of(it)))
  Proposal { pair, name_keys: name_keys.sorted() }
}
