// The pages that editors have chosen for places in the redirect map.
import error
import json { Json }
import sql { Row }
import time { Date }
import server/db { Tx }
import server/http
import server/tables
import ./access { Editor }
import ./calendar
import ./follow { Choice }
import ./history
import ./names { Address, Anchor, PageKey }
import ./places { Place }
import ./redirect_map
import ./routes { Routes }

pub fn add_routes(edit router: any Routes of Text) {
  router.checked_change("PUT /redirects/choice", choose)
  router.checked_change("DELETE /redirects/choice", clear_choice)
}

data ChoiceRow is Row { address: Address, anchor: Anchor?, chosen_page: PageKey, chosen_on: Date }
ChoiceRow is tables.Shared { name = "place_choice" }

// The choices for these addresses and for their anchors.
pub fn at(edit tx: Tx, addresses: [Address]) -> Map<Place, Choice> {
  rows = tx.all<ChoiceRow>("select * from {ChoiceRow.rows()} where address = any({addresses})")
  Map.of(
    rows,
    row => (
      Place { address: row.address, anchor: row.anchor },
      Choice { page: row.chosen_page, on: row.chosen_on },
    ),
  )
}

data NewChoice is Json { address: Address, anchor: Anchor? = none, page: PageKey }

// This replaces any earlier choice, so the editor picks from the targets that there'd be with none.
fn choose(editor: Editor, edit tx: Tx, new: NewChoice) {
  (place, today) = (Place { address: new.address, anchor: new.anchor }, calendar.today())
  site = history.site_for_citations(edit tx, [place.link(today.day_number(), none)])
  item = redirect_map.item(site, place, none, today)
  if item is not some(open) or open.action is not :choose {
    fail error.conflict("there's nothing to choose for this place", code: "nothing_to_choose")
  }

  if not open.targets.any(home => home.page == new.page) {
    fail error.conflict("that page isn't one of this place's targets", code: "not_a_target")
  }

  tx.execute("""
    insert into {ChoiceRow.rows()} (address, anchor, chosen_page, chosen_on, chosen_by)
    values ({new.address}, {new.anchor}, {new.page}, {today}, {access.account_id(editor.caller)})
    on conflict (address, coalesce(anchor, '')) do update
    set chosen_page = excluded.chosen_page, chosen_on = excluded.chosen_on,
      chosen_by = excluded.chosen_by
    """)
}

data Chosen is http.Query { address: Address, anchor: Anchor? = none }

fn clear_choice(_: Editor, edit tx: Tx, place: Chosen) {
  tx.execute("""
    delete from {ChoiceRow.rows()}
    where address = {place.address} and anchor is not distinct from {place.anchor}
    """)
}
