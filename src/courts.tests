import test_tabs { css }
import server/scenarios { anonymous, kill, start, wait }
import ./account { joined }
import ./main { play }

with scenarios

test "the first screen lists only your own courts, newest first" with test_tabs {
  play(() => {
    (ann, bo) = (joined("Ann"), joined("Bo"))
    _ = bo.send(Server.courts.open("Not Ann's"))
    expect ann.open_tab("/").is_visible("You don't belong to a court yet.")
    for name in ["Monday", "Tuesday", "Wednesday"] {
      _ = ann.send(Server.courts.open(name))
      wait(1m)
    }

    expect ann.open_tab("/").texts(css(".courts strong")) == ["Wednesday", "Tuesday", "Monday"]
    expect anonymous().send(Server.courts.mine()) fails e and e.kind is :signed_out
  })
}

test "a court's name can have 40 characters, however many bytes they take" with test_tabs {
  play(() => {
    tab = joined("Ann").open_tab("/")
    tab.type("Its name", "é".repeat(41))
    tab.click("Open the court")
    expect tab.is_visible("Enter a name of up to 40 characters.") and tab.address() == "/"
    tab.type("Its name", "é".repeat(40))
    tab.click("Open the court")
    expect tab.texts(css("h1")) == ["é".repeat(40)]
  })
}

test "a court is opened once, even if the call is sent again after a restart" {
  play(() => {
    ann = joined("Ann")
    same_call = ann.with_header("idempotency-key", "k1")
    code = same_call.send(Server.courts.open("Friday"))
    kill()
    start([])
    expect same_call.send(Server.courts.open("Friday")) == code
    expect ann.send(Server.courts.mine()).size == 1
  })
}

test "nobody hosts more than twenty courts" {
  play(() => {
    ann = joined("Ann")
    for _ in 0..20 { _ = ann.send(Server.courts.open("Another")) }
    expect ann.send(Server.courts.open("Too many")) fails e
      and e.message == "You already host 20 courts. Close one of them first."
  })
}
