# Protected template edit requests

An encyclopedia's pages share *templates*, which are pieces of text that a page calls by name. One
small edit to a template can alter thousands of pages. This HTTP service stores the pages and the
templates, shows reviewers what a proposed edit would do to every page, and asks for more review the
further that the edit reaches.

Its rules about who may change a template, and after what review, are proved. How it expands a page
and finds the differences is only tested. [The last section](#whats-proved-and-what-isnt) says just
which is which.

## The life of one edit
1. **An editor proposes it.** Any member may save a page, but nobody saves a template directly. They
   send its new text as a *request*.
2. **The service previews it.** It expands each page that may call the template, once with the old
   text and once with the new. The pages that come out differently are the *affected list*.
3. **It sorts those pages into groups.** A *group* is the pages that change in the same way, such as
   all that lose "km2" and gain "sq km". So a few pages that break stand apart from thousands that
   don't.
4. **A reviewer accepts each group.** The request's author can't. If a later edit alters what a
   group shows, that group has to be accepted again.
5. **A wide change needs more.** A change is *wide* if it affects 100 pages or more when it's
   approved. Each group then needs a second reviewer, and waits 24 hours after that.
6. **A reviewer approves it,** which publishes the text. Nothing is published by itself. An edit
   that would make a page loop, by having a template call itself, can't be approved.
7. **An administrator can revert it.** That takes effect at once, and is reviewed afterward.

## Running it
Build the server and start it:

    stet build
    ADMIN_NAME=admin ADMIN_PASSWORD='a long password' tmp/main

Then paste this into another terminal, while the server is still empty. The administrator makes Bo a
reviewer. Ann writes a page, and proposes the template that it calls. Bo reads the preview, accepts
its one group and approves the edit, and then the administrator reverts it.

```sh
url=http://127.0.0.1:8080
field() { grep -o "\"$1\":\"[^\"]*" | head -n 1 | cut -d '"' -f 4; }
as() { token=$1; shift; curl -s -H "Authorization: Bearer $token" "$@"; echo; }

admin=$(curl -s $url/login --json '{"name":"admin","password":"a long password"}' | field token)
ann=$(curl -s $url/join --json '{"name":"ann","password":"her own password"}' | field token)
joined=$(curl -s $url/join --json '{"name":"bo","password":"his own password"}')
bo=$(echo "$joined" | field token)
as $admin -X PUT $url/members/$(echo "$joined" | field id)/role --json '{"role":"reviewer"}'

as $ann -X PUT $url/pages/Paris --json '{"text":"Paris has {{People|2 million}}."}'
id=$(as $ann $url/requests --json '{"template":"People","text":"{{{1}}} people","summary":"New"}' | field id)

as $bo $url/requests/$id
as $bo $url/requests/$id/pages
as $bo $url/requests/$id/pages/Paris
as $bo $url/requests/$id/accept --json '{"kind":"replaced","version":1}'
as $bo -X POST $url/requests/$id/approve
as $ann $url/pages/Paris

as $admin $url/templates/People/revert --json '{"from":1,"to":0,"summary":"Too soon"}'
```

Bo's first call shows him the request, which is shortened here. It needs one reviewer, and has one
group of one page. `(other)` stands for words that aren't in the template's own text.

```json
{"template": "People", "status": "open", "blocked_by": "needs_review",
 "affected_pages": 1, "reviewers_needed": 1, "group_count": 1,
 "groups": [{"kind": "replaced", "lost": ["(other)"], "gained": ["(other)", "people"],
             "pages": 1, "sample": "Paris", "version": 1, "acceptances": []}]}
```

His second lists the affected pages, and his third shows Paris both ways:

```json
{"kind": "replaced",
 "before": {"text": "Paris has [[Template:People]]."},
 "after": {"text": "Paris has 2 million people."},
 "changes": [{"line": 1, "removed": "Paris has [[Template:People]].",
              "added": "Paris has 2 million people."}]}
```

He accepts the group by naming the `version` that he read. Once he has approved the request, Paris
reads `Paris has 2 million people.` The revert removes the template again, and returns a new
request, which is its review.

The server takes its settings from the environment:

| Setting | Default | Meaning |
|-|-|-|
| `ADMIN_NAME`, `ADMIN_PASSWORD` | | Creates the first administrator |
| `WIDE_PAGES` | 100 | A change that affects this many pages is wide |
| `WAITING_PERIOD` | 24h | How long each group of a wide change waits |
| `HOST`, `PORT`, `DATA` | 127.0.0.1, 8080, data | Where it listens, and the folder for its data |

## Markup
Pages and templates are written in the same markup.

| Write | For |
|-|-|
| `{{Name\|first\|size=big}}` | A call. Arguments without a name are 1, 2 and so on |
| `{{{size}}}`, `{{{size\|small}}}` | A parameter, and one with a default |
| `{{#if: test \| then \| else }}` | A test for text that isn't blank. The last part is optional |
| `{{#ifeq: a \| b \| then \| else }}` | A test for equal texts |
| `[[Paris\|the capital]]` | A link, which is kept as it's written. Its bars don't divide the braces around it |
| `<nowiki>{{</nowiki>` | Text that isn't markup |

Each `]]` closes the nearest open `[[` within the same braces, and one that's never closed there is
plain text. Only brackets as written count, outside `<nowiki>`. Calls, parameters and conditions
work inside a link. If links would leave a condition with no branch, all of its own bars divide it.

## Routes
A member is an `editor`, a `reviewer` or an `administrator`, and each role includes the ones before
it. Bodies are JSON, and an error has a code in `error` and a `message`. A list has `items`, and a
`next` to send as `?from=` if there are more. It takes a `limit` of up to 200. Send a slash in a
name as `%2F`.

| Route | Who | Body, or what it does |
|-|-|-|
| `POST /join`, `POST /login` | anyone | `name`, `password`. Returns an `id` and a bearer `token` |
| `POST /logout`, `GET /members/:id` | editor | |
| `PUT /members/:id/role` | administrator | `role` |
| `GET /pages/:title` | anyone | Its text, as written and expanded |
| `PUT /pages/:title` | editor | `text` |
| `POST /pages/:title/move` | editor | `to`, a title that no page has. It keeps its text and `revision`, and leaves no redirect |
| `GET /templates/:name`, `…/history` | anyone | Its text, or a list of its revisions |
| `POST /templates/:name/revert` | administrator | `from` (the latest revision), `to`, `summary`. Returns its review |
| `POST /requests` | editor | `template`, `text`, `summary`, and optionally `from` |
| `GET /requests?status=` | editor | Lists those that are `open` (the default), `approved`, `rejected` or `withdrawn` |
| `GET /requests/:id` | editor | Its `group_count`, first 100 `groups`, `reviewers_needed`, `waits_until` and `blocked_by` |
| `GET /requests/:id/groups` | editor | Lists all of its groups |
| `GET /requests/:id/text` | editor | The template before and after |
| `GET /requests/:id/pages` | editor | The affected list, with each page's `kind` and `group`. `?kind=` or `?group=` lists just those |
| `GET /requests/:id/pages/:title` | editor | A page before and after, its `group`, and its `changes`, each with its `line` in the old text |
| `POST /requests/:id/accept` | reviewer | `groups`: the `id` and `version` of 1 to 200 that they looked at. It accepts all or none |
| `POST /requests/:id/approve`, `…/reject` | reviewer | Approval publishes the text |
| `POST /requests/:id/withdraw` | its author | |

### Outdated proposals
A proposal is written against one revision, which it shows as `from`. That's the latest unless it
names another, and 0 means no template. While the template's text differs from that revision's, the
proposal is `outdated`, and making or approving it gets 409 with that code. Only texts count, so a
revert to that text ends it. An empty text isn't the same as no template.

### Moves
Open requests list a moved page under its new title at once. Reviewers read a group by its titles,
so the move counts as altering the page there: its group has to be accepted again, though its wait
runs on, and the other groups stand. A move gets 400 `bad_name` if no new page could have the title
`to`, then 404 `not_found` if there's no such page, and then 409 `title_taken`.

### Pending previews
A large preview is made in the background. Until it's done, `blocked_by` is `preview_pending`, the
groups are provisional, and reading the affected list, accepting and approving get 409 with that
code. A request that's rejected or withdrawn in that time shows `"provisional": true` from then on,
and no other has that field. Authors share the time for previews equally, however many requests each
has pending.

An approval or a revert starts the previews of its *related* requests again. A request is related if
some page may call both templates, directly or through others, before or after either edit. The rest
stay ready, or go on from where they were.

## Groups
A group is the pages that have the same *kind* of difference and the same *pattern* of words. A page
has the first kind that fits it:

| Kind | After the edit, the page |
|-|-|
| `new_loop` | has a template loop that it didn't have, and isn't too large. This blocks approval |
| `too_large` | is [too large to expand](#sizes). This blocks approval |
| `repaired` | has lost a loop, or is no longer too large |
| `blanked` | is blank |
| `unresolved` | shows more missing templates or parameters. Text that only looks like one, such as a link to a template, doesn't count |
| `spacing` | has the same words and punctuation |
| `added`, `removed` | has only gained some, or only lost some |
| `replaced` | differs in any other way |

One more group, `possible_loop`, is listed last and blocks approval too. Its pages aren't affected,
since they're too large to expand both ways, but the edit may give them a loop.
`?kind=possible_loop` lists them.

A page's pattern is the set of words that it has fewer of after the edit, and the set that it has
more of. A word is a run of letters and digits, or any other single character but a space, and case
counts. One that's in neither template text counts as `(other)`, so pages' own figures don't split a
group. Both sets are empty unless the page expands to text both ways.

So if an edit changes "km2" to "sq km" on 5,000 pages and also drops a figure from 7, those 7 are a
group of their own. Groups are listed in the order of the kinds above, then smallest first, and then
by `id`.

| A group's | Is |
|-|-|
| `id` | fixed for its kind and pattern |
| `lost`, `gained` | up to 20 words each, with `(other)` first and then in byte order |
| `words_left_out` | how many more the two have, if any. Those count for grouping too |
| `sample` | its first title, while the request is open |
| `version` | new whenever a page joins it, leaves it, is altered in it or is moved, which clears its `acceptances` |

`?group=ID&since=V` lists the pages that joined a group, or were altered or moved, after its
version V. A kind that has just one group can also be accepted by `kind` and `version`. With more,
that gets 409 `several_groups`.

### The wait
If a group gets its second acceptance while the request is wide, that moment is its *start*, unless
it already has one. Its wait runs on from then, even when it's cleared and has to be accepted again.
The start is forgotten when its last page leaves, or either of those two reviewers is made an
editor. A group with no start waits from its second standing acceptance, and the request waits for
its last group.

## Limits
### Sizes
- A text has up to 200,000 bytes, a summary 1 to 2,000, and a name 1 to 255. Braces nest 40 deep.
- A page is `too_large` if expanding it takes more than any of these:
  - 1,200,000 calls, parameters and conditions, or 3,000,000 arguments. Untaken branches don't
    count.
  - 2,000,000 bytes of text. That's the page and each template that it calls, once each, and all
    that they produce, even for an argument or a test. Produced text counts once, however many calls
    it comes out through, and again for each parameter that repeats it.
  - Calls 40 deep.
- A page with over 40,000 lines, before and after together, is previewed as one change of its whole
  text.
- A page of a list ends early if its items are very large, as groups with very long words can be.

### Quotas and memory
- The pages that a member was the last to save may take 256 MB, whoever has moved them since.
- A member may have 50 open requests and make 500 in a day, and 2,000 may be open in all. None of
  those stops a revert. Anyone may join, and 40 members can use up the open requests.
- Each open request keeps its affected list in memory, at about 135 MB for a million entries. No
  quota covers that, so one member's 50 requests, each affecting 100,000 pages, take about 700 MB
  until they're decided.
- Nor does a quota cover groups, which take about 1 KB each and are kept for good. So one member can
  fill the memory with requests that have a group for each page.

### Speed
- A preview covers about 10,000 ordinary pages a second. A long template slows every preview of its
  pages, about ninefold at 48 KB.
- So that nothing holds up a revert, the search for related requests is limited, and past the limit
  every request counts as related. It can read about 750,000 pages, or 10 million calls in pages and
  proposals, or 50,000 ordinary templates. Any 100,000 pages of 1 KB fit.
- Renaming many optional rows makes many groups, one for each choice of rows that some page has.
  100,000 groups take about 12 seconds to preview, and 500 calls to accept. Making their reviewer an
  editor takes about 5 seconds.

### What review can miss
- A group's wait doesn't start again when pages join it late, or when another template gives its
  pages new text with the same pattern.
- An author can make a change narrow by editing its pages, and a reviewer can propose from a second
  account.
- A page that loops hides an edit's other effects on it.
- Patterns miss order. An edit that swaps two figures has an empty pattern.
- Patterns miss other templates' words, which count as `(other)`. So pages that lose different words
  of another template share a group, as do those that lose one figure and those that lose ten.
- Patterns don't set pages apart in text without spaces, such as Chinese.

### What can set a review back
- Any member can clear a group's acceptances by saving one of its pages.
- If a reviewer has over 2,000 acceptances, a call to make them an editor drops those first, in
  batches. So even a call that's repeated or refused drops them, and one that fails may drop some.

## What's proved, and what isn't
The proofs trust the server library's store and sign-in, and take each change's caller, role and
time from it. The rules that they're about are in src/state_rules.stet.

These are proved of every route and job:
- A template changes only as a request for that very text is approved, or as an administrator
  restores one of its revisions and a review of that is opened. Both take effect at once.
- A request is made in the caller's name, and keeps its author, template, text, `from`, threshold
  and waiting period. Decisions, decided requests' groups and templates' past revisions never
  change.
- A proposal is approved only while the template's text is that of its `from` revision.
- A request is marked `provisional` exactly when it's rejected or withdrawn while its preview is
  pending, and it stays so.
- An acceptance, an approval or a rejection is the caller's own, made as a reviewer at the present
  time, and never by the request's author. Only its author withdraws a request, and nobody withdraws
  a revert's review. No acceptance carries over to another version of its group.
- A request is approved only if it has no `new_loop`, `possible_loop` or `too_large` group, and each
  group has an acceptance. If it's wide, each has two by different people, and the waiting period
  has passed since the group's start or, if it has none, since its second acceptance.
- A group's start, the time that its wait runs from even if it's cleared, can only be the moment of
  a second acceptance that was given while the request was wide.
- Nothing is approved while its preview is pending. A change to a template restarts the preview of
  every request that's found to be related. Saving a page makes a preview pending if the page may
  call its template, or used to, directly or through others. A preview is finished only once it has
  gone through every page.
- For each page that it goes through, a preview records the result of comparing it under the
  request's two texts, or no difference if the page can't call the template. An open request's list
  changes in no other way, except by a move. This rule alone isn't also enforced as the server runs,
  so it supposes that the stored data was written by this program.
- A page is only ever saved with a new revision, or moved with its text, revision and last editor to
  a title that had no page. A move leaves nothing under the old title, and takes the page's entry in
  every open request's list with it, with the same difference.

These are proved of the functions that decide:
- A request whose groups have all the acceptances and waits that they need is never refused for the
  lack of them.
- Given a page's two expansions, it counts as affected exactly when they differ, and a loop that
  only the second has makes it `new_loop`.
- Recording that a page has left, joined or been altered in a group clears that group's acceptances,
  keeps its start, and leaves the other groups alone.
- Dropping a reviewer's acceptances leaves none of them in any open request, nor any start that they
  gave.
- Given a valid name that a URL can hold, a move succeeds exactly when the page exists and that
  title is free. It changes no other page and no template, and adds no acceptance. A refused one
  changes nothing.
- Given the calls that were found in each text, no template is missed among those that a page may
  call, or those that may call a template, directly or through others.

These are checked on every change, but aren't proved:
- Every page in an open request's list is counted in its group, and every affected one toward
  whether the request is wide. The proved rules about approval rely on these counts.
- A group whose pages change or are moved gets a new version. So a version fixes both the changes
  that a reviewer accepts and the titles that they read them by.
- A list has only pages that are stored, and a member's pages take at most 256 MB.

The rest is only tested:
- Tests cover parsing, finding a text's calls and expanding a page under each text, including that a
  page which can't call a template doesn't depend on it. They also cover how links are read, that
  valid texts stay valid, the limits on a page, and counting its missing templates and parameters.
- They cover finding loops, even on a page that's too large, and which of the other kinds a
  difference has. They check a page's changed lines and where those are, and that writing below its
  end alters neither.
- They check which requests are related to an approval or a revert, and that the others are left
  alone.
- They check a page's pattern. Groups are told apart by their kind and a SHA-256 digest of the whole
  pattern.
- So the affected list's exactness, which pages share a group, finding a loop on *any* stored page,
  and which edits alter a preview all rest partly on tests. They're compared with a plain model over
  thousands of random edits, moves, reviews and reverts. Its pages have several lines and named
  arguments, and it knows the loops of a page that's too large. Where several diffs are equally
  short, the model takes the program's choice.
- Only tests show that a group keeps its acceptances and its wait until a rule takes them away. The
  proofs would let any route drop them, and [a change of role](#what-can-set-a-review-back) can
  wrongly do so.
- Tests check that a group does get a start when it should, and loses it with its last page. They
  check what `since` lists, and that a list of groups is accepted whole or not at all.
- They check that a new request gets the right `from`, and the threshold and the waiting period in
  the settings, and that making a reviewer an editor does drop their acceptances.
- They check that data from earlier releases is upgraded, which names a URL can hold, and which
  error a refused move gets.
- They check that authors get equal time for previews, and that a step which fails holds up no
  others.
- They check that valid requests succeed, previews finish and a revert is never held up. They also
  cover the quotas on requests, races, crashes and what the replies hold.
