// The example in README.md, step by step. Change the two together.
import test_tabs { css, open_tab }
import server/scenarios { checkpoint }
import ./account { mailed_code, sign_in_by_form }
import ./main { play }

test "the README's example ends in a confirmed problem" with scenarios, test_tabs {
  play(() => {
    (tab, since) = (open_tab("/"), checkpoint())
    sign_in_by_form(tab, "admin", "a-password")
    for target in ["Kiosks", "Paste a list"] { tab.click(target) }
    tab.type("Rows", "Baraka Shop, 204518, Kisumu, By the clock tower, Otieno Ouma")
    for target in ["Every owner has agreed to unannounced test visits", "Add them"] {
      tab.click(target)
    }

    for target in ["Errands", "Write an errand"] { tab.click(target) }
    tab.type("Title", "Fee")
    tab.type("What the tester does", "Ask what it costs to withdraw KSh 2,500.")
    tab.type("Question 1", "Was the right fee quoted?")
    for target in ["Save", "People"] { tab.click(target) }

    for name in ["Amina", "Brian"] {
      tab.click("Invite someone")
      tab.type("Their name", name)
      tab.type("Their email", "{name.lower_ascii()}@example.com")
      tab.click("Invite")
    }

    for name in ["amina", "brian"] {
      tab.visit("/reset#{mailed_code(name, since)}")
      tab.type("Password", "a-long-password")
      for target in ["Set password", "Sign in with it"] { tab.click(target) }
      sign_in_by_form(tab, name, "a-long-password")

      tab.click("Get an assignment")
      expect tab.texts(css("h1")) == ["Baraka Shop"]
      tab.click("Was the right fee quoted? No")
      tab.type("What happened?", "I was told KSh 50.")
      tab.click("Send report")
    }

    tab.click("Sign out")
    sign_in_by_form(tab, "admin", "a-password")
    tab.click("Problems")
    expect tab.is_visible("Confirmed (1)")
    expect tab.texts(css(".problem h3")) == ["Was the right fee quoted?"]
    expect tab.texts(css(".witnesses b")) == ["Amina said no", "Brian said no"]
  })
}
