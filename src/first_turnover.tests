// Follows the example in README.md, step by step. If this has to change, change that too.
import test_tabs { css, open_tab }
import server/scenarios { checkpoint, wait }
import ./account { mailed_code, sign_in_by_form }
import ./helpers { wait_until }
import ./main { play }
import ./screen_helpers { figures, strips }

test "a newcomer goes from an empty server to the wall" with scenarios, test_tabs {
  play(() => {
    wait_until(1, "10:00")
    (tab, since) = (open_tab("/"), checkpoint())
    sign_in_by_form(tab, "manager", "a-password")

    tab.click("Settings")
    tab.click("Add a crew")
    tab.type("Name", "Painters")
    tab.type("Usual job", "Paint")
    tab.type("Usual allowance, in working hours", "10")
    tab.click("Add crew")

    tab.click("People")
    tab.click("Invite someone")
    tab.type("Their name", "Pat")
    tab.type("Their email", "pat@example.com")
    tab.type("Their crew", "Painters")
    tab.click("Send invitation")
    phone = open_tab("/reset#{mailed_code("pat", since)}", browser: "phone")
    phone.type("Password", "another-password")
    phone.click("Set password")
    phone.click("Sign in with it")
    sign_in_by_form(phone, "pat", "another-password")

    tab.click("Keys")
    tab.click("Record a move-out")
    tab.type("Apartment", "Maple 1")
    tab.type("Monthly rent, in dollars", "2160")
    tab.type("Moved out", "2027-02-28T10:00")
    tab.click("Start the clock")
    expect figures(tab) == ["24h", "$72"]

    tab.click("Pass on Maple 1")
    tab.click("Offer the keys")
    wait(2s)
    phone.click("Accept Maple 1")
    expect phone.texts(css(".held .face small")) == ["left of 10h"]

    wait(1m)
    tab.click("Record the move-in")
    tab.click("Stop the clock")

    tab.click("Wall")
    expect tab.texts(css(".ranking li"))[0] == "1 Painters 1% of allowance 1m of 10h 1 of 1 on time"
    expect strips(tab) == ["Maple 1", "1d 0h", "$72"]
  })
}
