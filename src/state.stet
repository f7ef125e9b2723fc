// The stored data, and the rules that every change to it has to pass.
import server/saved_state { Tx }
import server/store
import ./keypad { Secret }

pub type State {
  pub secrets: store.Table<Text, Secret> = store.Table(),  // by the kit's serial
}

pub State is store.Tables

pub const database = saved_state.Database<State>.new()

pub State is saved_state.Stored {
  fn rules(before: State, after: State, edit tx: Tx) {
    // A new table won't compile until it's listed here.
    State { secrets } = after

    // A code's digits are worked out from the secret each time that they're shown.
    secrets_stay = secrets.all_old_rows(before.secrets, _ => false)
    kept_secrets = tx.keeps_rule("a kit's secret never changes", secrets_stay)
    proved require kept_secrets
  }
}
