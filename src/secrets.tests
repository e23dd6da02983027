import test_tabs { css }
import server/scenarios
import ./account { signed_in }
import ./main { play }
import ./people { invited }

with scenarios

test "a writer names a secret, which no actor can list" with test_tabs {
  play(() => {
    tab = signed_in("admin").open_tab("/secrets")
    tab.click("New secret")
    tab.type("The secret", " ")
    tab.click("Add secret")
    expect tab.is_visible("Name the secret, in up to 80 characters.")
    tab.type("The secret", "Chief is alive")
    tab.click("Add secret")
    expect tab.texts(css("main li")) == ["Chief is alive"]
    expect invited("bisi").0.send(Server.secrets.list()) fails e and e.kind is :forbidden
  })
}
