// The library ignores a query parameter that a route doesn't take, so a misspelled one would get
// the answer to another question.
import error
import url
import server/http { Request }

pub fn refuse_unknown(request: Request, known: [Literal]) {
  query = request.target().cut('?').1 else return
  for parameter in url.parse_query(query) {
    if not known.any(name => name == parameter.name) {
      fail error.with_field(error.bad_request("this route has no such parameter"), parameter.name)
    }
  }
}
