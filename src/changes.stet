// A change is some steps that stand or fall together. A writer's record of the past is in force at
// once.
import json { Json }
import server/db { Tx }
import server/http { Created }
import server/row
import server/tables
import server/verbs { Verbs }
import ./access { Writer }
import ./calendar
import ./history
import ./steps { Step }

pub fn add_routes(edit router: http.Router<Text>) { router.change("POST /records", add_record) }

type Changes {}
Changes is tables.Shared { name = "change" }

type Note = Text where it.char_count() <= 2_000
type Steps = List<Step> where 1 <= it.size <= 1_000

data NewRecord is Json { note: Note = "", steps: Steps }
data Saved is Json { id: Int }

fn add_record(writer: Writer, edit tx: Tx, new: NewRecord) -> Created<Saved> {
  for step in new.steps { calendar.check_has_come(step.on) }

  id = row.required(tx.execute_one<Int>("""
    insert into {Changes.rows()} (status, note, steps, author_id)
    values ('recorded', {new.note}, {json.AsText(copy new.steps)}, {access.account_id(writer.caller)})
    returning id
    """))

  history.add(edit tx, id, new.steps)
  Created(Saved { id })
}
