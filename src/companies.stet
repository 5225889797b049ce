// The routes by which the operator enrolls shops and insurers.
import json { Json }
import server/http { Created, Reply, Request, Response, Staff }
import server/verbs { Verbs }
import ./state { Company, database, Label, Side }

pub fn add_routes(edit router: http.Router<Text>) { router.write("POST /companies", add_company) }

data NewCompany is Json { name: Label, side: Side }
data CompanyView is Json { id: Text, name: Text, side: Side }

fn add_company(operator: Staff<Text>, request: Request, new: NewCompany) -> Response {
  database.write(request, operator, (state, tx) => {
    id = tx.new_id()
    state.add_company(id, Company { name: new.name, side: new.side })
    Created(CompanyView { id, name: new.name, side: new.side }).respond()
  })
}
