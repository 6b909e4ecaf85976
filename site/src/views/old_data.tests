// What the page saved before it had breaks, returns, longest stays or relabellings.
import test_tabs { css, open_tab }
import ./steps { bench_storing, on_card, open_record, relabel, wait_with_no_tab }

with test_tabs

// B1 is due out of 70% ethanol, and she leaves at 16:30 on Friday 2027-03-05.
const saved_bench =
  `{"batches":[[1,{"label":"B1","specimen":"Liver","protocol":{"name":"Standard epoxy",`
    + `"reference":"","steps":[{"fluid":"2.5% glutaraldehyde","stage":"fixation","minutes":120,`
    + `"hands_minutes":2,"is_safe_overnight":true,`
    + `"note":"Fume hood. Cut pieces to 1 mm or less."},`
    + `{"fluid":"Buffer rinse 1","stage":"rinse","minutes":10,"hands_minutes":1,`
    + `"is_safe_overnight":false,"note":""},`
    + `{"fluid":"Buffer rinse 2","stage":"rinse","minutes":10,"hands_minutes":1,`
    + `"is_safe_overnight":true,"note":"Keep at 4 °C if it's left overnight."},`
    + `{"fluid":"1% osmium tetroxide","stage":"osmium","minutes":60,"hands_minutes":2,`
    + `"is_safe_overnight":false,`
    + `"note":"Fume hood and double gloves. Keep dark, and use the osmium waste."},`
    + `{"fluid":"Water rinse 1","stage":"rinse","minutes":10,"hands_minutes":2,`
    + `"is_safe_overnight":false,"note":"The spent osmium goes in its own waste."},`
    + `{"fluid":"Water rinse 2","stage":"rinse","minutes":10,"hands_minutes":1,`
    + `"is_safe_overnight":false,"note":""},`
    + `{"fluid":"1% uranyl acetate","stage":"stain","minutes":45,"hands_minutes":2,`
    + `"is_safe_overnight":false,"note":"Toxic and radioactive. Keep dark."},`
    + `{"fluid":"50% ethanol","stage":"dehydration","minutes":10,"hands_minutes":1,`
    + `"is_safe_overnight":false,"note":""},`
    + `{"fluid":"70% ethanol","stage":"dehydration","minutes":10,"hands_minutes":1,`
    + `"is_safe_overnight":true,"note":"Keep at 4 °C if it's left overnight."},`
    + `{"fluid":"90% ethanol","stage":"dehydration","minutes":10,"hands_minutes":1,`
    + `"is_safe_overnight":false,"note":""},`
    + `{"fluid":"100% ethanol 1","stage":"dehydration","minutes":15,"hands_minutes":1,`
    + `"is_safe_overnight":false,`
    + `"note":"Tissue dries in seconds from here on. Leave a film of fluid over it."},`
    + `{"fluid":"100% ethanol 2","stage":"dehydration","minutes":15,"hands_minutes":1,`
    + `"is_safe_overnight":false,"note":""},`
    + `{"fluid":"Propylene oxide","stage":"solvent","minutes":15,"hands_minutes":2,`
    + `"is_safe_overnight":false,"note":"Fume hood. Highly flammable."},`
    + `{"fluid":"1:2 resin and solvent","stage":"resin","minutes":90,"hands_minutes":2,`
    + `"is_safe_overnight":false,"note":""},`
    + `{"fluid":"2:1 resin and solvent","stage":"resin","minutes":120,"hands_minutes":2,`
    + `"is_safe_overnight":true,"note":"Capped, on the rotator."},`
    + `{"fluid":"Pure resin","stage":"resin","minutes":180,"hands_minutes":3,`
    + `"is_safe_overnight":false,"note":""},`
    + `{"fluid":"Moulds at 60 °C","stage":"curing","minutes":2880,"hands_minutes":10,`
    + `"is_safe_overnight":true,`
    + `"note":"Orient each piece, and put a paper label in its mould."}]},`
    + `"changes":[{"at":1804150800,"operator":"MK","label_read":"B1","coverage":"covered",`
    + `"early_reason":"","accepted":["no_leaving_time"]},`
    + `{"at":1804158060,"operator":"MK","label_read":"B1","coverage":"covered","early_reason":"",`
    + `"accepted":[]},`
    + `{"at":1804158720,"operator":"MK","label_read":"B1","coverage":"covered","early_reason":"",`
    + `"accepted":[]},`
    + `{"at":1804159380,"operator":"MK","label_read":"B1","coverage":"covered","early_reason":"",`
    + `"accepted":[]},`
    + `{"at":1804163040,"operator":"MK","label_read":"B1","coverage":"covered","early_reason":"",`
    + `"accepted":[]},`
    + `{"at":1804163700,"operator":"MK","label_read":"B1","coverage":"covered","early_reason":"",`
    + `"accepted":[]},`
    + `{"at":1804164360,"operator":"MK","label_read":"B1","coverage":"covered","early_reason":"",`
    + `"accepted":[]},`
    + `{"at":1804167120,"operator":"MK","label_read":"B1","coverage":"covered","early_reason":"",`
    + `"accepted":[]},`
    + `{"at":1804167780,"operator":"MK","label_read":"B1","coverage":"covered","early_reason":"",`
    + `"accepted":[]}],"notes":[]}]],"leaves_at":1804264200,"rests_until":[],"next_id":2}`

test "an older bench opens undamaged, and its batches have no longest stays" {
  set_time_limit(120s)
  wait_with_no_tab(4 * 24h)
  tab = bench_storing(saved_bench)
  expect tab.count(css(".grave, .break")) == 0
  expect tab.texts(css(".back")) == ["Mon 2027-03-08 08:00"]
  expect on_card(tab, "B1", ".where") == "2:1 resin and solvent by 11:34"
  open_record(tab, "EM-0001")
  expect tab.texts(css(".findings p"))
    == ["No leaving time is set, so a late finish can't be ruled out."]
}

test "an older bench has no relabellings, and its batch can be relabelled" {
  set_time_limit(120s)
  wait_with_no_tab(4 * 24h)
  tab = bench_storing(saved_bench)
  expect on_card(tab, "B1", ".place b") == "70% ethanol"
  open_record(tab, "EM-0001")
  expect tab.texts(css(".findings b")) == ["Warning accepted, no. 1"]
  tab.click("Bench")
  relabel(tab, "B1", "S27-0412")
  tab.reload()
  expect tab.count(css(".grave")) == 0
  expect on_card(tab, "S27-0412", ".place b") == "70% ethanol"
  open_record(tab, "EM-0001")
  expect tab.texts(css(".findings li"))[1..]
    == ["Relabelled From B1 to S27-0412 2027-03-05 09:00:00, MK"]
}

test "an older protocol opens undamaged, with no longest stay" {
  tab = open_tab("/")
  (_, some(rest)) = saved_bench.cut_text(`"protocol":`) else panic("the batch has a protocol")
  tab.store(:unsent, "protocols", "[{rest.cut_text(`,"changes"`).0}]")
  tab.reload()
  tab.click("Protocols")
  expect tab.count(css(".grave")) == 0
  expect tab.texts(css(".protocol li:nth-child(15)"))
    == ["2:1 resin and solvent overnight stop 2 h"]
}
