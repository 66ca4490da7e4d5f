import test_tabs
import server/scenarios
import ../share/interview { Interview }
import ./households
import ./main { play }
import ./readings { invalid_field, refusal_of }
import ./samples { NewSample }
import ./team { correct_visit, day, first_visits, sample_of }

test "a visit or a sample from before 1900 is refused at its date" with scenarios {
  play(() => {
    (us, gurung, _) = first_visits()
    thapas = us.first_visit("Thapa", us.jungu, [("Ekle", 50)])
    recording = each("interview", "correction", "sample")
    for text in ["0026-11-01", "1899-12-31", "1900-01-01"] {
      date = day(text)
      refusal = refusal_of(() => match recording {
        "interview" => _ = us.ann.send(Server.households.record(Interview { ..thapas, date }))
        "correction" => correct_visit(us.ann, gurung, 1, it => { it.date = date })
        else => {
          sample = NewSample { ..sample_of("Kalo", us.begnas), date }
          _ = us.curator.send(Server.samples.record(us.rice, sample))
        }
      })

      expect refusal == if text == "1900-01-01" { "" } else { "date: Check the year." }
    }

    expect refusal_of(() => us.revisit(us.ann, gurung, [], date: "1899-12-31"))
      == "date: Check the year."
  })
}

test "the forms say to check the year" with scenarios, test_tabs {
  play(() => {
    (us, gurung, _) = first_visits()
    correction = us.ann.open_tab("/households/{gurung}/visits/1")
    correction.type("Date", "0026-11-01")
    correction.click("Save corrections")
    expect invalid_field(correction) == "Date" and correction.is_visible("Check the year.")

    sample = us.curator.open_tab("/boxes/{us.rice}/variety?name=Kalo")
    sample.click("Record collected seed")
    sample.type("Collected on", "0026-11-01")
    sample.click("Save")
    expect invalid_field(sample) == "Collected on" and sample.is_visible("Check the year.")
  })
}
