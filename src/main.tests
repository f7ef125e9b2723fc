// How the server starts, on a simulated network, disk and clock. The tests of its routes are in
// scenes/, with a file for each subject.
import json
import server/scenarios { anonymous, read_file_bytes, start_command }

with scenarios

pub fn with_server(scene: fn()) { with_server_on([], scene) }

pub fn with_server_on(files: [(Str, [u8])], scene: fn()) {
  tokens = [
    "OFFICE_TOKENS=olive:olive-0123456789abcdef,omar:omar-0123456789abcdef",
    "AGENT_TOKENS=amos:amos-0123456789abcdef,beth:beth-0123456789abcdef",
  ]

  scenarios.run(main, settings: tokens, files: files, scene)
}

// Starts the server on an empty disk, and returns whether it runs. If it doesn't, it has to say
// why, show no token and leave no data.
fn starts_with_tokens(office_tokens: Str, agent_tokens: Str) -> Bool {
  var is_running = false
  settings = ["OFFICE_TOKENS={office_tokens}", "AGENT_TOKENS={agent_tokens}", "PORT=8090"]
  scenarios.run(main, autostart: false, settings: settings.map(setting => setting[..]), () => {
    server = start_command("")
    exit_code = server.wait_for_exit(5s)
    is_running = exit_code is none
    expect (read_file_bytes("data/state.0") is not none) == is_running
    expect not (server.stdout() + server.stderr()).contains("0123456789abcdef")
    if is_running {
      expect anonymous().get("/healthz").status() == 200
      server.signal(:kill)
    } else {
      expect exit_code == 2
      expect server.stderr().contains("OFFICE_TOKENS") and server.stderr().contains("AGENT_TOKENS")
    }
  })

  is_running
}

test "the server won't start if an agent has a clerk's token or name" {
  (agents, starts) = each(
    ("amos:olive-0123456789abcdef", false),
    ("olive:amos-0123456789abcdef", false),
    ("amos:amos-0123456789abcdef", true),
    (`{}`, true),
  )

  expect starts_with_tokens("olive:olive-0123456789abcdef", agents) == starts
}

type Person = ann | bob | cal | dee

// One of the two settings. Each entry is a name, and whose token it's given.
data TokenList { entries: List<(Person, Person)>, is_json: Bool }

// A setting can't have a token twice, so this keeps the last name for each.
fn TokenList.names_by_token(self) -> Map<Text, Text> {
  Map.of(@entries.first_items(3), ((name, token)) => ("{token}-0123456789abcdef", "{name}"))
}

fn TokenList.setting(self) -> Text {
  names = @names_by_token()
  if @is_json or names.is_empty() { return json.encode(names) }
  names.map((token, name) => "{name}:{token}").join(",")
}

test "however the tokens are listed, the server starts only if no agent shares with a clerk" (
  clerks: TokenList,
  agents: TokenList,
) {
  set_time_limit(120s)
  taken = clerks.names_by_token()
  is_shared =
    agents.names_by_token().any((token, name) => taken.has(token) or taken.values().has(name))
  expect starts_with_tokens(clerks.setting(), agents.setting()) == not is_shared
}
