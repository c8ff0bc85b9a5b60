import test_tabs { css, open_tab }
import server/scenarios { checkpoint, wait }
import ./account { mailed_code, sign_in_by_form }
import ./main { play }
import ./office { concerns, pick }

test "README.md's example works as it says" with scenarios, test_tabs {
  play(() => {
    (mine, since) = (open_tab("/"), checkpoint())
    sign_in_by_form(mine, "admin", "a-password")
    mine.click("People")
    mine.click("Invite someone")
    mine.type("Their name", "Bo")
    mine.type("Their email", "bo@example.com")
    mine.click("Invite")

    bos = open_tab("/reset#{mailed_code("bo", since)}", browser: "private")
    bos.type("Password", "another-long-one")
    bos.click("Set password")
    bos.click("Sign in with it")
    sign_in_by_form(bos, "bo", "another-long-one")

    mine.click("Board")
    mine.click("New topic")
    mine.type("Title", "Desks")
    pick(mine, concerns, "Bo")
    mine.click("Start the topic")
    mine.click("Post a recap")
    mine.type("What was said?", "We liked the window.")
    mine.click("Post the recap")
    expect mine.is_visible("Waiting for Bo.") and not mine.is_visible("Close the topic")

    wait(5s)
    expect bos.texts(css(".to-answer h2")) == ["Your turn"]
    bos.click(css(".to-answer a", text: "Desks"))
    bos.type("Your reply", "Fine by me.")
    bos.click("Reply")

    mine.reload()
    mine.click("Close the topic")
    mine.type("What was decided?", "The window it is.")
    mine.click("Record it and close")
    expect mine.texts(css(".decision .words")) == ["The window it is."]
    mine.click("Who's missing")
    expect mine.texts(css(".gaps li")) == ["Bo missed 1 of 1 conversation with Admin"]
  })
}
