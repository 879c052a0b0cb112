// The routes for the list of services.
import json { AsText, Json }
import sql { Row }
import server/db { Tx }
import server/http { SignedIn }
import server/members_sql
import server/row
import server/verbs { Verbs }
import ./desk { ServiceList }
import ./services { Service }

pub fn add_routes(edit router: http.Router<Text>) {
  router.read("GET /services", show)
  router.with(http.Options { max_body: 1 << 19 }, group => group.change("PUT /services", put))
}

data ShownList is Json, Row { version: Int, changed_by: Text?, services: AsText<ServiceList> }

fn show(engineer: SignedIn<Text>) -> ShownList {
  row.required(db.one<ShownList>("""
    select services_version as version, author.name as changed_by, services
    from {desk.listing(engineer)}
    left join {members_sql.member_names()} author on author.id = services_author_id
    """))
}

type Services = List<Service> where it.size <= 1_000, "must have 1,000 services at most"

data Replacement is Json { version: Int, services: Services }
data Replaced is Json { version: Int }

fn put(author: SignedIn<Text>, edit tx: Tx, new: Replacement) -> Replaced {
  Replaced { version: desk.replace_services(edit tx, author, new.version, new.services) }
}
