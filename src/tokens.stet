// Signing in, and the routes that issue and revoke the tokens of resellers and domains.
import codec
import error
import json { Json }
import server/auth
import server/config
import server/http { Created, Request, Response, SignedIn }
import server/verbs { Verbs }
import ./access
import ./names { DomainName, ResellerName }
import ./paging { Listing, Paging, listing }
import ./state { database, operator_role, Account, Label, State, Token }

table max_tokens(account: Account) -> Int {
  :reseller(_) => 1_000
  :domain(_)   => 20
}

pub fn add_routes(edit router: http.Router<Text>) {
  router.read("GET /me", show_caller)
  router.read("GET /resellers/:reseller/tokens", list_for_reseller)
  router.write("POST /resellers/:reseller/tokens", issue_for_reseller)
  router.write("DELETE /resellers/:reseller/tokens/:id", revoke_for_reseller)
  router.read("GET /domains/:domain/tokens", list_for_domain)
  router.write("POST /domains/:domain/tokens", issue_for_domain)
  router.write("DELETE /domains/:domain/tokens/:id", revoke_for_domain)
}

// An operator's id is their name in the setting, and anyone else's is their token's id.
pub fn sign_in(operators: config.Tokens, request: http.SignInRequest) -> auth.SignIn<Text> {
  if auth.verify_token(request.bearer(), operators) is some(proof) {
    return auth.by_proof(proof, operator_role)
  }

  auth.by_hash(request.bearer(), hash => {
    (id, _) = database.state().tokens.find(it => it.hash, codec.hex(hash)) else return :unknown
    :found(id, 0)
  })
}

// Called as an account is removed, so that its tokens won't open a later one of the same name.
pub fn revoke_all(edit state: State, account: Account) {
  for id in state.tokens.all_with_key(it => it.account, account.key()).keys() {
    // No token is added or changed.
    invariant every any_id: Text {
      state.tokens.row(any_id) is none or state.tokens.row(any_id) == (old state).tokens.row(any_id)
    }

    state.tokens.remove(id)
  }
}

data CallerView is Json { role: Text, reseller: ResellerName? = none, domain: DomainName? = none }

fn show_caller(caller: SignedIn<Text>, request: Request) -> CallerView {
  match database.read(request, state => access.reader(state, caller)) {
    :operator => CallerView { role: "operator" }
    :reseller(name) => CallerView { role: "reseller", reseller: name }
    :domain_admin(name) => CallerView { role: "domain_admin", domain: name }
  }
}

data TokenView is Json { id: Text, label: Label, issued_at: Moment }

fn view(id: Str, token: Token) -> TokenView {
  TokenView { id, label: token.label, issued_at: token.issued_at }
}

fn list(
  caller: SignedIn<Text>,
  request: Request,
  account: Account,
  paging: Paging,
) -> Listing<TokenView> {
  database.read(request, state => {
    access.permit_overseeing(state, access.reader(state, caller), account)
    rows = state.tokens.all_with_key(it => it.account, account.key())
    listing(rows.page(paging.cursor, paging.limit, (id, token) => some(view(id, token))))
  })
}

data NewToken is Json { label: Label }

fn issue(caller: SignedIn<Text>, request: Request, account: Account, new: NewToken) -> Response {
  secret = auth.new_token()

  // The library's audit lines name a caller by the start of their token's hash, so that's its id.
  id = codec.hex(secret.hash[..8])
  database.write(request, caller, (state, tx) => {
    access.permit_overseeing(state, access.writer(state, tx), account)
    if state.tokens.count_by(it => it.account, account.key()) >= max_tokens(account) {
      fail error.conflict("Revoke some tokens first.", code: "too_many_tokens")
    }

    token = Token { account, label: new.label, hash: codec.hex(secret.hash), issued_at: tx.now }
    state.tokens.insert(id, token)
    tx.log_after_commit("{tx.user_id} issued the token {id} for {account}")
    Created(view(id, token)).respond().with_token("token", secret)
  })
}

fn revoke(caller: SignedIn<Text>, request: Request, account: Account, id: Str) -> Response {
  database.write(request, caller, (state, tx) => {
    access.permit_overseeing(state, access.writer(state, tx), account)
    if not (state.tokens.get(id) is some(token) and token.account == account) {
      fail error.not_found()
    }

    tx.allow_when_full()
    state.tokens.remove(id)
    http.empty(204)
  })
}

fn list_for_reseller(
  caller: SignedIn<Text>,
  request: Request,
  reseller: ResellerName,
  paging: Paging,
) -> Listing<TokenView> {
  list(caller, request, :reseller(reseller), paging)
}

fn issue_for_reseller(
  caller: SignedIn<Text>,
  request: Request,
  reseller: ResellerName,
  new: NewToken,
) -> Response {
  issue(caller, request, :reseller(reseller), new)
}

fn revoke_for_reseller(
  caller: SignedIn<Text>,
  request: Request,
  reseller: ResellerName,
  id: Str,
) -> Response {
  revoke(caller, request, :reseller(reseller), id)
}

fn list_for_domain(
  caller: SignedIn<Text>,
  request: Request,
  domain: DomainName,
  paging: Paging,
) -> Listing<TokenView> {
  list(caller, request, :domain(domain), paging)
}

fn issue_for_domain(
  caller: SignedIn<Text>,
  request: Request,
  domain: DomainName,
  new: NewToken,
) -> Response {
  issue(caller, request, :domain(domain), new)
}

fn revoke_for_domain(
  caller: SignedIn<Text>,
  request: Request,
  domain: DomainName,
  id: Str,
) -> Response {
  revoke(caller, request, :domain(domain), id)
}
