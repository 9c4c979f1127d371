// The routes by which operators manage resellers.
import error
import json { Json }
import server/http { Created, Request, Response, SignedIn }
import server/verbs { Verbs }
import ./allowance { Allowance, Budget }
import ./names { ResellerName }
import ./state { database, Reseller }

pub fn add_routes(edit router: http.Router<Text>) { router.write("POST /resellers", add) }

data ResellerView is Json { name: ResellerName, allowance: Allowance, used: Allowance }

fn view(name: ResellerName, reseller: Reseller) -> ResellerView {
  ResellerView { name, allowance: reseller.budget.granted, used: reseller.budget.used }
}

data NewReseller is Json { name: ResellerName, allowance: Allowance }

fn add(caller: SignedIn<Text>, request: Request, new: NewReseller) -> Response {
  database.write(request, caller, (state, _) => {
    if state.resellers.has(new.name) { fail error.conflict("That name is taken.", code: "taken") }

    reseller = Reseller { budget: Budget { granted: new.allowance } }
    state.resellers.insert(new.name, reseller)
    Created(view(new.name, reseller)).respond()
  })
}
