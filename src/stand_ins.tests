// Clients and servers that several tests share. Each plays a fixed script on a simulated machine.
import exec { ScriptStep }

// Charges for the first request, and answers one repeat of it. Each line ends with any key.
pub fn plain_server(key: Str = "") -> List<ScriptStep> {
  ending = if key.is_empty() { Text("\n") } else { " {key}\n" }
  [
    :read_until("pay{ending}"),
    :stdout("@charge{ending}ok{ending}"),
    :read_until("pay{ending}"),
    :stdout("ok{ending}"),
    :read_to_end,
  ]
}

// Charges for the first request, and never replies.
pub fn silent_server() -> List<ScriptStep> {
  [:read_until("pay"), :stdout("@charge\n"), :read_to_end]
}

// Never lies, and never has to be cut off. It exits as soon as it has shown its screen.
pub fn modest_client(pause: Duration = 1s) -> List<ScriptStep> {
  [:stdout("pay\n"), :sleep(pause), :stdout("@screen unknown\n")]
}

// A modest client that stays long enough for a kill at its screen to land.
pub fn killable_client() -> List<ScriptStep> { modest_client(pause: 50ms) + [:sleep(50ms)] }

// Pays with the key 1, shows this screen once it has a reply, and then doesn't exit.
pub fn lingering_client(outcome: Str) -> List<ScriptStep> {
  [:stdout("pay 1\n"), :read_until("\n"), :stdout("@screen {outcome}\n"), :sleep(30s)]
}
