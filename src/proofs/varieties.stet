// The lemmas that varieties.stet's claims need.
part of varieties

proof fn other_crops_dont_matter(listed: [Variety], others: [Variety], db: State, crop_id: Str) {
  require is_saved_list_for(listed, db, crop_id), others.all(it => it.crop.id != crop_id)
  claim is_saved_list_for(listed + others, db, crop_id)
    and is_saved_list_for(others + listed, db, crop_id)
}

proof fn order_doesnt_matter(a: [Variety], b: [Variety], db: State, crop_id: Str) {
  require is_permutation(a, b), is_saved_list_for(b, db, crop_id)
  claim is_saved_list_for(a, db, crop_id)
}

proof fn right_varieties_add_up(listed: [Variety], survey: CropSurvey, names: Grouping) {
  require every variety in listed { is_right(variety, survey, names) }
  claim if has_each_village_once(survey.villages, survey.reports) { villages_add_up(listed) }

  if has_each_village_once(survey.villages, survey.reports) {
    prove every variety in listed {
      variety.villages.sum(it => it.grown.households) == variety.grown.households
        and variety.villages.sum(it => it.grown.land) == variety.grown.land
    } by {
      shares_add_up(survey.villages, survey.reports, names, variety.name_key)
    }
  }
}

// Each report is in just one of the villages, so it adds to just one of their figures.
proof fn shares_add_up(villages: [Village], reports: [Report], names: Grouping, variety: Str) {
  require has_each_village_once(villages, reports)
  claim villages.sum(it => growers(in_village(reports, it.id), names, variety))
    == growers(reports, names, variety)
  claim villages.sum(it => land(in_village(reports, it.id), names, variety))
    == land(reports, names, variety)

  if reports.size > 0 {
    shares_add_up(villages, reports[..reports.size - 1], names, variety)
    one_more_report(villages, reports, names, variety)
  }
}

// The last report adds its figures once for each time that its village is listed.
proof fn one_more_report(villages: [Village], reports: [Report], names: Grouping, variety: Str) {
  require reports.size > 0

  spec earlier = reports[..reports.size - 1]
  spec last = reports[reports.size - 1]
  spec times = villages.count(it => it.id == last.village_id)
  claim villages.sum(it => growers(in_village(reports, it.id), names, variety))
    == villages.sum(it => growers(in_village(earlier, it.id), names, variety))
      + times * Int(figures.grows(figures.plots_now(last), names, variety))
  claim villages.sum(it => land(in_village(reports, it.id), names, variety))
    == villages.sum(it => land(in_village(earlier, it.id), names, variety))
      + times * figures.land_under(figures.plots_now(last), names, variety)

  if villages.size > 0 {
    one_more_report(villages[..villages.size - 1], reports, names, variety)
  }
}
