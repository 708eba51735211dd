import keys
import sql
import server/db { Schema }
import server/scenarios
import server/test_db
import ./main
import ./sample
import ./scene { admin, map_lines }

with scenarios, Keys, keys.KeyChecks = scene.test_keys()

// Sections, a link and a place's choice, from a build that escaped an anchor's / and ?.
const escaped_anchors: Sql = `
  with saved as (insert into change (status, note, author_id, steps) values ('recorded', '', 1, '[
    {"on": "2020-01-01", "type": "publish", "page": "e", "address": "/e"},
    {"on": "2020-01-01", "type": "publish", "page": "f", "address": "/f"},
    {"on": "2020-01-01", "type": "publish", "page": "g", "address": "/g"},
    {"on": "2020-01-01", "type": "add_section", "section": "pets", "page": "e", "anchor": "tag%2Fpets"},
    {"on": "2020-01-01", "type": "add_section", "section": "odd", "page": "f", "anchor": "%3F%252F%2F"},
    {"on": "2021-01-01", "type": "split", "page": "e", "into": ["f", "g"]}]') returning *)
  insert into step (change_id, page, section, anchor, body)
    select id, body->>'page', body->>'section', body->>'anchor', body
    from saved, jsonb_array_elements(steps) body;
  insert into page_heir values (1, 'e', 'f'), (1, 'e', 'g');
  insert into page_address values
    ('e', '/e', '2020-01-01', '2021-01-01'), ('f', '/f', '2020-01-01', null), ('g', '/g', '2020-01-01', null);
  insert into link (source, address, anchor, cited_on, author_id)
    values ('a blog', '/e', 'tag%2Fpets', '2020-06-01', 1);
  insert into place_choice values ('/e', 'tag%2Fpets', 'g', '2027-01-01', 1)
  `

// That build had the first 16 migrations, and the server runs the rest as it starts.
fn with_escaped_anchors(scene: fn()) {
  test_db.run(main.main, Migrations.steps[..16], inserts: [escaped_anchors], scene)
}

test "sections, links and choices that were saved with an escaped / or ? keep their anchor" {
  with_escaped_anchors(() => {
    link = admin().get("/links/1")
    expect link.text_at("anchor") == "tag/pets"
    expect link.text_at("resolution.meant.section") == "pets"
    expect scene.summary(link.json_at("resolution")) == "broken ambiguous /f#tag/pets /g#tag/pets"
    expect admin().get("/changes/1").text_at("steps.3.anchor") == "tag/pets"

    odd = scene.resolved("/f#{"?%252F/".percent_encode()}", sample.day_of("2020-06-01"))
    expect odd.text_at("meant.section") == "odd" and odd.text_at("successors.0.anchor") == "?%252F/"

    expect map_lines() == ["/e choose /f /g", "/e#tag/pets redirect /g#tag/pets"]
    expect scene.map_items()[1].choice?.page == "g"

    if each(false, true) {
      expect scene.choose_for(admin(), "/e#tag/pets", "f").status() == 204
      expect map_lines() == ["/e choose /f /g", "/e#tag/pets redirect /f#tag/pets"]
    }

    spelling = each("tag/pets", "tag%2Fpets")
    expect scene.clear_choice_for(admin(), "/e#{spelling.percent_encode()}").status() == 204
    expect map_lines() == ["/e choose /f /g", "/e#tag/pets choose /f#tag/pets /g#tag/pets"]
  })
}
