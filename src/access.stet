// Who may call. A route that takes `Staff` is for the office, and one that takes `SignedIn` is for
// field agents too.
import server/auth
import server/config
import server/http

pub const office_role = 1

pub type Callers { office: config.Tokens, agents: config.Tokens }

// An agent with a clerk's token would have the office's rights, and one with a clerk's name would
// count as the same caller. The errors don't say which name, in case it's a misplaced token.
pub fn Callers.from_env() -> Callers {
  office = config.tokens_from_env("OFFICE_TOKENS")
  agents = config.tokens_from_env("AGENT_TOKENS")
  if agents.overlaps(office) {
    fail config.invalid("AGENT_TOKENS", "it has a token that's also in OFFICE_TOKENS")
  }

  if agents.names().any(name => office.has(name)) {
    fail config.invalid("AGENT_TOKENS", "it has a name that's also in OFFICE_TOKENS")
  }

  Callers { office, agents }
}

pub fn Callers.sign_in(self, request: http.SignInRequest) -> auth.SignIn<Text> {
  if auth.verify_token(request.bearer(), @office) is some(proof) {
    return auth.by_proof(proof, office_role)
  }

  auth.by_token(request.bearer(), @agents)
}
