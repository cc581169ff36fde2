// The permissions log as a whole. Other scenes check the cells that their subject changes.

import csv
import server/scenarios { day }
import /src/main { with_server }
import ./helpers/actions { answer, hire, holder_json, post_passage, quote }
import ./helpers/mailbox { skip }
import ./helpers/set_up { start_book }

with main

test "the log has each quotation and request, and each fee once" {
  with_server(() => {
    ann = start_book()
    _ = ann.post("/books/1/holders", holder_json("picador", 0))
    _ = ann.post("/books/1/holders", holder_json("virago", 50))
    _ = (quote(ann, 11), post_passage(ann, "Sea, \"sea\"", "verse"))
    _ = (quote(ann, 1, holder: 2), post_passage(ann, "=SUM(A1)", holder: 3))
    skip(10m)
    skip(day * 7)
    _ = answer(ann, 1, `{"outcome":"granted","fee":150,"note":"Print only"}`)
    _ = ann.put("/holders/2/requests/1/answer", `{"outcome":"refused"}`)
    _ = quote(ann, 1)

    log = hire("max", :production_manager).get("/books/1/permissions.csv")
    expect log.header("content-type") == "text/csv; charset=utf-8"
    (faber, picador) = ("Faber|faber@example.com", "picador|picador@example.com")
    expect csv.rows(log.body, ',').map(cells => cells.join("|")) == [
      "holder|email|entry|number|status|source|passage|form|words|lines"
        + "|quotations|sent_on|chasers|answered_on|fee|note|rights_asked|rights_granted|credit_line",
      "{faber}|quotation|1|granted|The Sea, p. 4|{"wave ".repeat(11)}|prose|11|0|||||||||",
      "{faber}|quotation|2|granted|The Sea, p. 4|Sea, \"sea\"|verse|2|1|||||||||",
      "{faber}|quotation|5|uncleared|The Sea, p. 4|wave |prose|1|0|||||||||",
      "{faber}|request|1|granted||||||#1 #2|2027-03-01|1|2027-03-08|150.00|Print only|||",
      "{faber}|request|2|open||||||#5||0||||||",
      "{picador}|quotation|3|refused|The Sea, p. 4|wave |prose|1|0|||||||||",
      "{picador}|request|1|refused||||||#3|2027-03-01|1|2027-03-08|||||",
      "virago|virago@example.com|quotation|4|within_limit|The Sea, p. 4|'=SUM(A1)|prose|2|0|||||||||",
    ]
  })
}
