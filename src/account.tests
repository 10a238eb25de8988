import test_tabs { BrowserTab, css, open_tab }
import server/scenarios { TestClient, anonymous, as_user, wait }
import ./main { play }
import ./parties { begun_party }

with scenarios

pub fn joined(name: Str) -> TestClient {
  as_user(name).with_login(anonymous().post_call(Server.account.join(name, "a-password")))
}

pub fn join_by_form(tab: BrowserTab, name: Str) {
  tab.click("Create an account")
  tab.type("Name", name)
  tab.type("Password", "a-password")
  tab.click("Join")
}

fn sign_in_by_form(tab: BrowserTab, name: Str, password: Str) {
  tab.type("Name", name)
  tab.type("Password", password)
  tab.click("Sign in")
}

fn change_password_by_form(tab: BrowserTab, password: Str) {
  tab.click("Your account")
  tab.type("Current password", "a-password")
  tab.type("New password", password)
  tab.click("Change password")
  expect tab.is_visible("Your password has been changed.")
}

test "signing in takes the right password, which its owner can change" with test_tabs {
  play(() => {
    (_, tab) = (joined("Ann"), open_tab("/"))
    sign_in_by_form(tab, "Ann", "a-wrong-one")
    expect tab.is_visible("Those details don't match an account.")
    sign_in_by_form(tab, "Ann", "a-password")
    change_password_by_form(tab, "another-password")

    tab.click("Sign out")
    sign_in_by_form(tab, "ann", "another-password")
    expect tab.is_visible("Welcome, Ann")
  })
}

test "a new password signs out another device, which keeps a story that isn't sworn yet"
    with test_tabs {
  set_time_limit(2m)
  play(() => {
    party = begun_party()
    party.play_until(3)
    (laptop, phone) = (party.game_tab(1), open_tab("/", browser: "phone"))
    laptop.type("My letter: gate", "crown")
    sign_in_by_form(phone, "Bo", "a-password")
    change_password_by_form(phone, "another-password")
    wait(1m)
    expect laptop.is_visible("Your session has ended.") and laptop.title() == "Sign in again"
    expect not laptop.is_visible("Tell your story")

    sign_in_by_form(laptop, "Bo", "another-password")
    expect laptop.is_visible("Tell your story") and laptop.value("My letter: gate") == "crown"
  })
}

test "nobody can join under a name that's taken, even in other capitals" with test_tabs {
  play(() => {
    (_, tab) = (joined("Ann"), open_tab("/"))
    join_by_form(tab, "ANN")
    expect tab.is_visible("That name is taken.")
    tab.type("Name", "Lady Ann")
    tab.click("Join")
    expect tab.is_visible("Welcome, Lady Ann")
  })
}

test "capitals pair by one rule for all languages, so some spellings are two names" {
  play(() => {
    for name in ["Işıl", "IŞIL", "Strauß", "STRAUSS"] {
      expect joined(name).send(Server.account.my_name()) == name
    }
  })
}

test "a visitor can read the rules before joining" with test_tabs {
  play(() => {
    tab = open_tab("/")
    tab.click("How to play")
    expect tab.has_text(css("dialog"), "The forger wins by changing at least 2 letters")
    tab.click("Close the rules")
    expect tab.count(css("dialog")) == 0
  })
}

test "a space around a name is ignored, and a name that can't be used is explained" with test_tabs {
  play(() => {
    tab = open_tab("/")
    join_by_form(tab, "Ann/Bo")
    expect tab.is_visible("Try a plainer name, with no slashes.")
    tab.type("Name", "Ann ")
    tab.click("Join")
    expect tab.is_visible("Welcome, Ann")
    anonymous().send(Server.account.sign_in(" Ann", "a-password"))
  })
}

test "a second space doesn't let someone pass for another person, or for an automaton" {
  play(() => {
    _ = joined("Lady Ann")
    twin = each("Lady  Ann", "Brass  Owl")
    expect anonymous().send(Server.account.join(twin, "a-password")) fails e and e.kind is :invalid
  })
}

test "a space after a name doesn't count toward its 16 characters" with test_tabs {
  play(() => {
    tab = open_tab("/")
    join_by_form(tab, "Lady Annabel Grey")
    expect tab.is_visible("Enter a name of up to 16 characters.")
    tab.type("Name", "Lady Annabel Fox ")
    tab.click("Join")
    expect tab.is_visible("Welcome, Lady Annabel Fox")
  })
}

// Every kind of space, and some characters that are drawn as nothing.
fn gaps() -> List<Char> {
  var found: List<Char> = ['\u{ad}', '\u{200b}', '\u{200c}', '\u{200d}', '\u{2060}', '\u{feff}']
  for code in 0..=0x3000 {
    if Char.of(u32(code)) is some(char) and char.is_space() { found.push(char) }
  }

  found
}

test "however a name is spaced, it's still taken" {
  (first, last) = each(("Lady", "Ann"), ("Tin", "Herald"))
  play(() => {
    _ = joined("Lady Ann")
    for gap in gaps() {
      for twin in [
        "{gap}{first} {last}",
        "{first} {last}{gap}",
        "{first}{gap} {last}",
        "{first} {gap}{last}",
        if gap.is_space() { "{first}{gap}{last}" } else { "{gap}{first} {last}{gap}" },
      ] {
        expect anonymous().send(Server.account.join(twin, "a-password")) fails e
          and e.kind is :invalid
      }
    }
  })
}

test "whatever spaces are around a name of any length, it's saved without them" {
  play(() => {
    for index, gap in gaps().filter(it => it.is_space()) {
      name = "{index.zero_pad(2)} Annabel Foxglove".first_bytes(if index % 2 == 0 { 16 } else { 6 })
      expect joined("{gap}{name}{gap}{gap}").send(Server.account.my_name()) == name
    }
  })
}
