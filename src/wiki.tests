import tasks

fn Wiki.set(edit self, name: Name, text: source.SourceText) {
  @save_template(name, Revision { source: Source(text), request: "r", at: Moment.epoch() })
}

test "a page is expanded with each template's latest text" {
  var wiki = Wiki()
  wiki.set("A", "old")
  wiki.set("A", "new")
  expect wiki.expand(Source(`{{A}}`)) == :text("new")
  expect wiki.revision_of("A") == 2 and wiki.revision_of("B") == 0
}

test "dependencies are followed both ways, through cycles and edits" {
  var wiki = Wiki()
  wiki.set("A", `{{B}}`)
  wiki.set("B", `{{#if:|{{A}}}}{{Missing}}`)
  wiki.set("Apart", "")
  expect wiki.called_by(["A"]).keys().sorted() == ["A", "B", "Missing"]
  expect wiki.callers_of("Missing").keys().sorted() == ["A", "B", "Missing"]

  wiki.set("B", "")
  expect wiki.called_by(["A"]).keys().sorted() == ["A", "B"]
  expect wiki.callers_of("Missing").keys() == ["Missing"]
}

fn Wiki.may_loop(self, page: source.SourceText, new_t: source.SourceText) -> Bool {
  var work = 0
  @may_loop_with(Source(page), "T", Source(new_t).calls, edit work)
}

test "a page may loop if it reaches both the edited template and a cycle of calls" {
  var wiki = Wiki()
  wiki.set("T", `{{T}}`)
  wiki.set("Outer", `{{T}}`)
  wiki.set("Guarded", `{{#if:{{{1}}}|{{Guarded}}}}`)
  expect wiki.may_loop(`{{Outer}}`, each(`{{T}}`, `{{#if:|{{Outer}}}}`, `{{Guarded}}`))
  expect wiki.may_loop(`{{Guarded|{{T}}}}`, "now it isn't blank")

  expect not wiki.may_loop(`{{Guarded}}`, `{{T}}`)
  expect not wiki.may_loop(`{{Outer}}{{T}}`, each("", `{{Missing}}{{Missing}}`))
}

test "following a long template's calls doesn't copy its text" {
  var wiki = Wiki()
  wiki.set("Long", `{{B}}` + "a".repeat(199_000))
  reached = tasks.isolated(limits: tasks.Limits { memory: 50_000 }, () => wiki.called_by(["Long"]))
  expect reached.has("B")
}
