// The example in README.md, from an empty office to a client reading a mismatch.
import test_tabs { css }
import server/scenarios { checkpoint }
import ../account { mailed_code, sign_in_by_form, signed_in }
import ../main { play }
import ../page_steps { enter }

test "a newcomer can follow the README's example" with scenarios, test_tabs {
  play(() => {
    (tab, since) = (signed_in("admin").open_tab("/"), checkpoint())
    tab.click("People")
    tab.click("Invite someone")
    tab.type("Their name", "Ann")
    tab.type("Their email", "ann@example.com")
    tab.click("Invite")

    tab.click("Cabinet")
    tab.click("Lodge a key")
    tab.type("Client", "Ann (ann@example.com)")
    tab.type("Property", "1 Elm Street")
    tab.type("Hook", "A1")
    tab.type("Seal", "100")
    tab.click("Lodge key")
    tab.click("Lodge it")

    tab.click("Check")
    enter(tab, "A1", "107")
    expect tab.has_text(css(".outcome"), "Mismatch between")

    tab.visit("/reset#{mailed_code("ann", since)}")
    tab.type("Password", "anns-own-password")
    tab.click("Set password")
    tab.click("Sign in with it")
    sign_in_by_form(tab, "ann", "anns-own-password")
    expect tab.texts(css(".key-cards .badge")) == ["Unexplained mismatch"]
    tab.click("1 Elm Street")
    expect tab.texts(css(".mismatch h3")) == ["Opened without a record"]
    expect tab.texts(css(".evidence")) == ["Left under 100 and then found 107"]
  })
}
