import test_tabs { BrowserTab, open_tab }
import server/scenarios {
  Checkpoint, TestClient, anonymous, as_user, becomes_true, last_as_reply, wait,
}
import ./main { play }
import ./people { teacher }
import ./school { School }

// Returns the code in the newest mail to them, which starts with a link that ends in it.
pub fn mailed_code(name: Str, since: Checkpoint) -> Text {
  to_them: Text = "MAIL {name}@example.com"
  expect becomes_true(20s, () => not since.outgoing_calls(to_them).is_empty())
  line = copy last_as_reply(since.outgoing_calls(to_them)).body.lines()[0]
  Text(line.cut('#').1 else line)
}

// The settings in `play` add this account.
pub fn head_judge() -> TestClient { signed_in("judge") }

pub fn signed_in(name: Str) -> TestClient {
  signing_in = Server.account.sign_in("{name}@example.com", "a-password")
  as_user(name).with_login(anonymous().post_call(signing_in))
}

pub fn sign_in_by_form(tab: BrowserTab, name: Str, password: Str) {
  tab.type("Email", "{name}@example.com")
  tab.type("Password", password)
  tab.click("Sign in")
}

test "signing in takes the right password, which its owner can change" with scenarios, test_tabs {
  play(() => {
    (_, tab) = (teacher("ann"), open_tab("/account"))
    sign_in_by_form(tab, "ann", "a-wrong-one")
    expect tab.is_visible("Those details don't match an account.")
    sign_in_by_form(tab, "ann", "a-password")
    tab.type("Current password", "a-password")
    tab.type("New password", "another-password")
    tab.click("Change password")
    expect tab.is_visible("Your password has been changed.")
  })
}

// Each is a path, and then what's clicked to leave a child's name on the page.
const ways_to_show_a_name: List<Text> = [
  "/turns",
  "/turns>Line up Ben",
  "/children",
  "/children>Ada>Edit",
  "/children>Ada>Remove",
  "/children>Ada>Remove>Remove child",
  "/events>Dash",
  "/events>Dash>Add a child>Child to line up",
  "/events>Dash>Amend>Cleo, 3A",
]

test "no name shows while a session has ended, whatever was open" with scenarios, test_tabs {
  set_time_limit(2m)
  steps = each(ways_to_show_a_name).split('>').list().map(step => Text(step))
  play(() => {
    school = School()
    (_, roster) = (school.entered("Dash", "Ada"), school.roster())
    tab = school.judge.open_tab(steps[0])
    for target in steps[1..] { tab.click(target) }
    expect roster.any(child => tab.screen().contains(child.name))

    _ = school.judge.post("/_calls/sign_out", "")
    expect becomes_true(5s, () => tab.is_visible("Your session has ended."))
    expect roster.all(child => not tab.screen().contains(child.name))

    wait(1s)
    sign_in_by_form(tab, "judge", "a-wrong-one")
    expect tab.is_visible("Those details don't match an account.")
    sign_in_by_form(tab, "judge", "a-password")
    expect roster.any(child => tab.screen().contains(child.name))
  })
}
