// Who may call each route. src/main.tests covers the settings that list the callers.
import server/scenarios { anonymous }
import /src/main { with_server }
import ./steps { agent, signed_in, with_accounts }

with scenarios

test "the office's routes refuse agents and strangers" {
  with_server(() => {
    for path in [
      "/kits",
      "/accounts",
      "/payments",
      "/payments/R1/reversal",
      "/accounts/A1/swaps",
      "/kits/SK-1/retirement",
    ] {
      expect agent().post(path, `{}`).status() == 403
      expect anonymous().post(path, `{}`).status() == 401
      expect signed_in("mallory").post(path, `{}`).status() == 401
    }
  })
}

test "strangers can't read anything" {
  with_accounts(1, () => {
    for path in ["/accounts/A1", "/payments/R1", "/kits/SK-1/codes", "/kits/SK-1/states"] {
      expect anonymous().get(path).status() == 401
    }
  })
}
