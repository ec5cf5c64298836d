import ./actions { Proposal }
import ./fixtures { as_member, policy, put_template }
import ./names { Name }
import ./source { SourceText }
import ./state { State }

// Returns the templates whose requests are related to an edit of X, from a text that called Old.
fn related_templates(
  pages: [SourceText],
  over_t: SourceText = `{{T}}`,
  limit: Int = max_cost,
) -> List<Text> {
  var state = State {}, tx = as_member("ann")
  templates: List<(Name, SourceText)> = [
    ("X", `{{Inner}}`),
    ("Inner", `{{New}}`),
    ("OverX", `{{X}}`),
    ("OverT", over_t),
  ]
  for (name, text) in templates { put_template(edit state.wiki, name, text) }

  for at, text in pages {
    _ = state.wiki.save_page(Name.of("P{at}") else panic("it's a name"), Source(text), "ann")
  }

  proposals: List<(Name, SourceText)> = [
    ("X", "x"),
    ("Old", "x"),
    ("New", "x"),
    ("T", "x"),
    ("WillCall", `{{OverX}}`),
  ]
  for (template, text) in proposals {
    proposal = Proposal { template, source: Source(text), summary: "Edit" }
    _ = actions.propose(edit state, edit tx, proposal, policy)
  }

  requests = state.requests.all().to_list()
  saved = Edit { template: "X", old_calls: ["Old"] }
  found = ids(saved, state.wiki, requests, state.proposed, limit)
  requests.filter(((id, _)) => found.has(id)).map(((_, request)) => copy request.template)
}

test "it takes a page to relate two templates, even if one calls the other" {
  expect related_templates([`{{T}} {{Old}} {{Inner}}`]) == []
  expect related_templates([`{{OverX}}`, `{{OverT}}`]) == ["X", "Old", "New"]
  expect related_templates([`{{#if:|{{OverX|{{OverT}}}}}}`, ""]) == ["X", "Old", "New", "T"]
  expect related_templates([`{{WillCall}}`]) == ["WillCall"]
}

test "a request is related by a shared page, by the replaced text or by its own text" {
  expect related_templates([`{{X}} {{T}}`]).has("T")
  expect not related_templates([`{{X}}`, `{{T}}`]).has("T")

  expect related_templates([`{{X}}`]).has("Old")
  expect not related_templates([`{{Old}}`]).has("Old")

  expect related_templates([`{{OverT}}`], over_t: `{{WillCall}}`) == ["WillCall"]
  expect related_templates([], over_t: `{{WillCall}}`) == []
}

test "where pages or templates have too many calls to read, every request is related" {
  calls = List.filled_by(5_000, n => "\{\{N{n}}}").join("")
  many = SourceText.of(calls + `{{OverX}}`) else panic("it's short enough")
  (page, over_t): (SourceText, SourceText) = each((many, `{{T}}`), (`{{OverT}}`, many))
  expect related_templates([page], over_t) == ["X", "Old", "New"]
  expect related_templates([page], over_t, limit: 50_000) == ["X", "Old", "New", "T", "WillCall"]
}
