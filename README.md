# Protected template edit requests

An HTTP service that expands encyclopedia pages before and after a proposed template edit, groups
the differences, and scales review to their reach.

## Running it

    stet build
    ADMIN_NAME=admin ADMIN_PASSWORD='a long password' tmp/main

| Setting | Default | Meaning |
|-|-|-|
| `ADMIN_NAME`, `ADMIN_PASSWORD` | | Creates the first administrator |
| `WIDE_PAGES` | 100 | A change that affects this many pages is wide |
| `WAITING_PERIOD` | 24h | How long a wide change waits once every group has two reviewers |
| `HOST`, `PORT`, `DATA` | 127.0.0.1, 8080, data | Where it listens, and the folder for its data |

Here Ann writes a page and proposes the template that it calls, and the administrator reviews it:

```sh
url=http://127.0.0.1:8080
field() { sed "s/.*\"$1\":\"\([^\"]*\)\".*/\1/"; }
as() { token=$1; shift; curl -s -H "Authorization: Bearer $token" "$@"; echo; }
ann=$(curl -s $url/join --json '{"name":"ann","password":"her own password"}' | field token)
admin=$(curl -s $url/login --json '{"name":"admin","password":"a long password"}' | field token)

as $ann -X PUT $url/pages/Paris --json '{"text":"Paris has {{People|2 million}}."}'
id=$(as $ann $url/requests --json '{"template":"People","text":"{{{1}}} people","summary":"New"}' | field id)

as $admin $url/requests/$id               # its groups, and what blocks it
as $admin $url/requests/$id/pages         # the affected list
as $admin $url/requests/$id/pages/Paris   # one page, both ways
as $admin $url/requests/$id/accept --json '{"kind":"replaced","version":1}'
as $admin -X POST $url/requests/$id/approve
as $ann $url/pages/Paris                  # Paris has 2 million people.
as $admin $url/templates/People/revert --json '{"from":1,"to":0,"summary":"Too soon"}'
```

## Markup

| Write | For |
|-|-|
| `{{Name\|first\|size=big}}` | A call. Arguments without a name are 1, 2 and so on |
| `{{{size}}}`, `{{{size\|small}}}` | A parameter, and one with a default |
| `{{#if: test \| then \| else }}` | A test for text that isn't blank. The last part is optional |
| `{{#ifeq: a \| b \| then \| else }}` | A test for equal texts |
| `<nowiki>{{</nowiki>` | Text that isn't markup |

## Routes
A member is an `editor`, a `reviewer` or an `administrator`, and each role includes the ones before
it. Bodies are JSON, and an error has a code in `error` and a `message`. A list has `items`, and a
`next` to send as `?from=` if there are more. It takes a `limit` of up to 200. Send a slash in a name
as `%2F`.

| Route | Who | Body, or what it does |
|-|-|-|
| `POST /join`, `POST /login` | anyone | `name`, `password`. Returns an `id` and a bearer `token` |
| `POST /logout`, `GET /members/:id` | editor | |
| `PUT /members/:id/role` | administrator | `role` |
| `GET /pages/:title` | anyone | Its text, as written and expanded |
| `PUT /pages/:title` | editor | `text` |
| `GET /templates/:name`, `…/history` | anyone | Its text, or a list of its revisions |
| `POST /templates/:name/revert` | administrator | `from` (the latest revision), `to`, `summary`. Returns its review |
| `POST /requests` | editor | `template`, `text`, `summary` |
| `GET /requests?status=` | editor | Lists those that are `open` (the default), `approved`, `rejected` or `withdrawn` |
| `GET /requests/:id` | editor | Its `groups`, `reviewers_needed`, `waits_until` and `blocked_by` |
| `GET /requests/:id/text` | editor | The template before and after |
| `GET /requests/:id/pages?kind=` | editor | The affected list, or one group of it |
| `GET /requests/:id/pages/:title` | editor | A page before and after, and its changed lines |
| `POST /requests/:id/accept` | reviewer | The `kind` and `version` of the group that they looked at |
| `POST /requests/:id/approve`, `…/reject` | reviewer | Approval publishes the text |
| `POST /requests/:id/withdraw` | its author | |

A large preview is made in the background, at about 10,000 ordinary pages a second. Until it's done,
`blocked_by` is `preview_pending`, the groups are provisional, and reading the affected list,
accepting and approving get 409 with that code.

An affected page is in the group of the first kind that fits it:

| Kind | After the edit, the page |
|-|-|
| `too_large` | is too large to expand. This blocks approval |
| `new_loop` | has a template loop that it didn't have. This blocks approval |
| `repaired` | has lost a loop, or is no longer too large |
| `blanked` | is blank |
| `unresolved` | shows more missing templates or parameters |
| `spacing` | has the same words and punctuation |
| `added`, `removed` | has only gained some, or only lost some |
| `replaced` | differs in any other way |

One more group, `possible_loop`, blocks approval too. Its pages aren't affected, since they're too
large to expand both ways, but the edit may give them a loop. `?kind=possible_loop` lists them.

## What's proved, and what isn't
Proved, trusting the server library's store and sign-in:
- Whatever the route, a template changes only as a request for that very text is approved, or as an
  administrator restores one of its revisions and a review of that is opened.
- No approved request has a `new_loop` or a `too_large` group. Its approver isn't its author, and
  someone other than its author accepted each group. If it's wide, two different people did, and the
  waiting period had passed since the second. A complete review is never judged incomplete.
- Given a page's two expansions, it counts as affected exactly when they differ, and a loop that
  only the second has makes it `new_loop`.
- Recording a change in a page's difference clears the acceptances of the groups that it left and
  joined, and leaves the other groups alone.
- Nothing is approved while its preview is marked as pending. Proposed texts, decisions and
  templates' past revisions never change.

Checked on every change: a group whose pages change gets a new version and the right count.

Only tested:
- Parsing, expansion, finding loops, and which of the other kinds a difference has.
- Finding the dependent pages, and noticing that another edit alters a preview. The affected list's
  exactness rests on these, and so does finding a loop on *any* stored page. They're compared with a
  plain model that expands every page, over thousands of random edits, reviews and reverts.
- That only reviewers accept and approve, that a revert is never held up, the quotas, races, crashes
  and what the replies hold.
