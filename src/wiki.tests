import tasks
import ./fixtures { as_member, broken_rule, put_template }
import ./state { State }

test "a page is expanded with each template's latest text" {
  var wiki = Wiki()
  put_template(edit wiki, "A", "old")
  put_template(edit wiki, "A", "new")
  expect wiki.expand(Source(`{{A}}`)) == :text("new")
  expect wiki.revision_of("A") == 2 and wiki.revision_of("B") == 0
}

test "dependencies are followed both ways, through cycles and edits" {
  var wiki = Wiki()
  put_template(edit wiki, "A", `{{B}}`)
  put_template(edit wiki, "B", `{{#if:|{{A}}}}{{Missing}}`)
  put_template(edit wiki, "Apart", "")
  expect wiki.called_by(["A"]).keys().sorted() == ["A", "B", "Missing"]
  expect wiki.callers_of("Missing").keys().sorted() == ["A", "B", "Missing"]

  put_template(edit wiki, "B", "")
  expect wiki.called_by(["A"]).keys().sorted() == ["A", "B"]
  expect wiki.callers_of("Missing").keys() == ["Missing"]
}

fn Wiki.may_loop(self, page: source.SourceText, new_t: source.SourceText) -> Bool {
  var work = 0
  @may_loop_with(Source(page), "T", Source(new_t).calls, edit work)
}

test "a page may loop if it reaches both the edited template and a cycle of calls" {
  var wiki = Wiki()
  put_template(edit wiki, "T", `{{T}}`)
  put_template(edit wiki, "Outer", `{{T}}`)
  put_template(edit wiki, "Guarded", `{{#if:{{{1}}}|{{Guarded}}}}`)
  expect wiki.may_loop(`{{Outer}}`, each(`{{T}}`, `{{#if:|{{Outer}}}}`, `{{Guarded}}`))
  expect wiki.may_loop(`{{Guarded|{{T}}}}`, "now it isn't blank")

  expect not wiki.may_loop(`{{Guarded}}`, `{{T}}`)
  expect not wiki.may_loop(`{{Outer}}{{T}}`, each("", `{{Missing}}{{Missing}}`))
}

test "following a long template's calls doesn't copy its text" {
  var wiki = Wiki()
  put_template(edit wiki, "Long", `{{B}}` + "a".repeat(199_000))
  reached = tasks.isolated(limits: tasks.Limits { memory: 50_000 }, () => wiki.called_by(["Long"]))
  expect reached.has("B")
}

// This is here because no other module can edit the pages.
test "the rules refuse a move that loses, overwrites, copies or alters a page" {
  var before = State {}
  for title in ["A", "B"] { _ = before.wiki.save_page(title, Source("text"), "ann") }
  page = before.wiki.pages.get("A") else panic("it was just saved")
  (is_removed, to): (Bool, Text?) = (each(true, false), each(none, some("B"), some("C")))
  moved = each(page, Page { ..page, source: Source("other") }, Page { ..page, editor: "bo" })
  refusal = broken_rule(before, as_member("bo"), state => {
    if is_removed { state.wiki.pages.remove("A") }
    if to is some(title) { state.wiki.pages.put(title, moved) }
  })

  is_fair = if is_removed { to == "C" and moved == page } else { to is none }
  rule = Text("a page is either saved with a new revision, or moved as it is to a free title")
  expect refusal == if is_fair { none } else { some(rule) }
}
