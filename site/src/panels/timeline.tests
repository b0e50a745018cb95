import test_tabs { BrowserTab, css, open_tab }

with test_tabs

// Where a job's bar starts and ends, in hours from the left of an axis that's `hours` long.
fn bar(tab: BrowserTab, job: Int, crew: Int, hours: F64) -> Text {
  lane = tab.bounding_box(css("#crew-{crew}"))
  box = tab.bounding_box(css("#crew-{crew} #hours-of-job-{job}"))
  [box.x, box.x + box.width]
    .map(x => (((x - lane.x) / lane.width * hours * 4.0).round() / 4.0).to_fixed(2))
    .join(" to ")
}

test "a night reads unbroken from 20:00 to 06:00, with each job in its crew's row" {
  tab = open_tab("/?show=plan&jobs=ih-1-2-night-23:45,hj-1-3-night,km-1-3-night,ab-2-4-night")
  expect tab.texts(css(".times span")) == ["20:00", "22:00", "00:00", "02:00", "04:00", "06:00"]
  expect [(1, 1), (2, 1), (3, 1), (4, 2)].map(((job, crew)) => bar(tab, job, crew, 10.0))
    == ["3.75 to 5.75", "0.00 to 3.00", "7.00 to 10.00", "0.50 to 4.50"]
  expect tab.name_of(css(".stint.pinned")) == "Job 1, 23:45–01:45, pinned"
}

test "the timeline takes in a day's jobs too, and one that runs on into the next day" {
  tab = open_tab("/?show=plan&jobs=ab-3-2-daylight-07:30,cd-4-10-any_time-06:45,de-3-4-night-22:00")
  expect tab.texts(css(".times span"))
    == ["07:00", "13:00", "19:00", "01:00", "07:00", "13:00", "19:00"]
  expect [(1, 3), (2, 4), (3, 3)].map(((job, crew)) => bar(tab, job, crew, 36.0))
    == ["0.50 to 2.50", "23.75 to 33.75", "15.00 to 19.00"]
}
