// The routes for templates. One is never edited, so a new wording is a new template.
import error
import json { Json, Tree }
import server/http { Created, Reply, Request, Response, SignedIn }
import server/verbs { Verbs }
import ./access
import ./flag { Flag }
import ./layout { Height, PageSize, Width }
import ./merge
import ./paging { Paging }
import ./state { database, SavedTemplate, State, TemplateName, TemplateText }
import ./template { Branch }

pub fn add_routes(edit router: http.Router<Text>) {
  router.read("GET /templates", list)
  router.read("GET /templates/:id", show)
  router.with(http.Options { max_body: 1 << 20 }, group => {
    group.write("POST /templates", create)
    group.read("POST /templates/:id/preview", preview)
  })
}

data NewTemplate is Json {
  name: TemplateName,
  text: TemplateText,
  width: Width = 72,
  height: Height = 60,
}

pub data TemplateView is Json {
  id: Text,
  name: Text,
  text: Text,
  width: Int,
  height: Int,
  branches: List<Branch>,
  author: Text,
  created_at: Moment,
}

fn view_of(id: Str, saved: SavedTemplate) -> TemplateView {
  TemplateView {
    id,
    name: saved.name,
    text: saved.text,
    width: saved.size.width,
    height: saved.size.height,
    branches: saved.parsed().branches,
    author: saved.author,
    created_at: saved.created_at,
  }
}

data BadTemplate is Json { error: Text = "bad_template", message: Text, line: Int }

fn create(caller: SignedIn<Text>, request: Request, new: NewTemplate) -> Response {
  database.write(request, caller, (state, tx) => {
    access.permit(state, tx.user_id, :add_template)
    _ = template.parse(new.text) catch mistake {
      return http.json(400, json.encode(BadTemplate {
        message: mistake.reason,
        line: mistake.line,
      }))
    }

    id = tx.new_id()
    saved = SavedTemplate {
      name: new.name,
      text: new.text,
      size: PageSize { width: new.width, height: new.height },
      author: tx.user_id,
      created_at: tx.now,
    }

    state.templates.insert(id, saved)
    Created(view_of(id, saved)).respond()
  })
}

fn show(caller: SignedIn<Text>, request: Request, id: Str) -> TemplateView {
  database.read(request, state => one_template(state, caller.id, id))
}

pub fn one_template(state: State, user_id: Str, id: Str) -> TemplateView {
  access.permit(state, user_id, :see_templates)
  view_of(id, error.found(state.templates.get(id)))
}

pub data TemplateSummary is Json { id: Text, name: Text, created_at: Moment }
pub data TemplateList is Json { templates: List<TemplateSummary>, next: Text? }

fn list(caller: SignedIn<Text>, request: Request, paging: Paging) -> TemplateList {
  database.read(request, state => template_list(state, caller.id, paging))
}

pub fn template_list(state: State, user_id: Str, paging: Paging) -> TemplateList {
  access.permit(state, user_id, :see_templates)
  page = state.templates.all().reversed().page(paging.from, paging.limit, (id, saved) => {
    TemplateSummary { id, name: saved.name, created_at: saved.created_at }
  })

  TemplateList { templates: page.items, next: page.next }
}

data Sample is Json { row: Tree }
pub data Preview is Json { text: Text?, flags: List<Flag> }

// Lets an author try a template on a row of their own. Nothing is saved.
fn preview(caller: SignedIn<Text>, request: Request, id: Str, sample: Sample) -> Preview {
  database.read(request, state => preview_of(state, caller.id, id, sample.row))
}

pub fn preview_of(state: State, user_id: Str, id: Str, row: Tree) -> Preview {
  access.permit(state, user_id, :see_templates)
  saved = error.found(state.templates.get(id))
  match merge.merge(saved.parsed(), saved.size, row) {
    :ready(draft) => Preview { text: draft.proof_text(), flags: [] }
    :flagged(flags) => Preview { text: none, flags }
  }
}
