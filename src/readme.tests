// README.md's example, a paragraph for each of its steps. Change the two together.
import test_tabs { css, open_tab }
import server/scenarios { checkpoint }
import ./account { mailed_code, sign_in_by_form, signed_in }
import ./editor_steps { tag }
import ./main { play }

test "the example in README.md runs as shown" with scenarios, test_tabs {
  set_time_limit(120s)
  play(() => {
    (office, since) = (signed_in("admin").open_tab("/"), checkpoint())

    office.click("People")
    office.click("Invite someone")
    office.type("Their name", "Bisi")
    office.type("Their email", "bisi@example.com")
    office.click("Invite")

    office.click("Cast")
    office.click("New character")
    office.type("Character's name", "Ada")
    office.type("Actor", "Bisi (bisi@example.com)")
    office.click("Add character")
    office.click("New character")
    office.type("Character's name", "Mama")
    office.click("Add character")

    office.click("Secrets")
    for title in ["The will is forged", "Chief is alive"] {
      office.click("New secret")
      office.type("The secret", title)
      office.click("Add secret")
    }

    office.click("Scenes")
    office.click("New scene")
    office.type("Heading", "INT. PARLOUR - NIGHT")
    office.type("Shooting date", "2027-03-02")
    office.click("Paste lines")
    office.type(
      "Pasted text",
      "MAMA: I signed that will myself.\nMAMA: Your father is not dead.\nADA: Then who did we bury?",
    )
    office.click("Add to the scene")

    tag(office, 1, "The will is forged")
    tag(office, 2, "Chief is alive")
    office.click("Save scene")

    bisi = open_tab("/reset#{mailed_code("bisi", since)}")
    bisi.type("Password", "her-long-password")
    bisi.click("Set password")
    bisi.click("Sign in with it")
    sign_in_by_form(bisi, "bisi", "her-long-password")

    bisi.click("Open Ep 1 · Sc 1")
    expect bisi.count(css(".masked")) == 1 and not bisi.screen().contains("I signed")
    expect bisi.is_visible("Your father is not dead.") and bisi.is_visible("Then who did we bury?")

    office.click("Secrets")
    office.click("Chief is alive")
    expect office.texts(css(".knows .name")) == ["Bisi"]
    expect office.texts(css(".knows blockquote")) == ["Your father is not dead."]
    office.back()
    office.click("The will is forged")
    expect office.is_visible("Already know · 0")
  })
}
