// The database's constraints refuse many requests. This tells the client which rule it met.
import error
import server/http

pub fn respond(request: http.Request, failure: error.Error) -> http.Response {
  explained = explain(failure.cause) else return http.json_errors(request, failure)
  http.json_errors(request, explained)
}

fn explain(cause: error.Cause) -> error.Error? {
  constraint = match cause {
    // Handlers look up the ids that they're sent, so only a deletion can break a foreign key.
    :foreign_key(_) => return error.conflict("Other records refer to this one.", code: "in_use")
    :duplicate(name) | :constraint(name) => name
    else => return none
  }

  match constraint {
    "bed_name" | "taxon_name" | "scheme_name" =>
      error.conflict("That name is taken.", code: "name_taken")
    "slab_label" | "specimen_label" => error.conflict("That label is taken.", code: "label_taken")
    "beds_never_overlap" => error.conflict("Another bed is at those heights.", code: "beds_overlap")
    else => none
  }
}
