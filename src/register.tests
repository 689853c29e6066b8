import test_tabs { css }
import server/scenarios
import ./account { worker, signed_in }
import ./main { play }

fn named(name: Str) -> EntryDetails { EntryDetails { name, note: "" } }

test "flocks and incubators are listed apart, by name" with scenarios, test_tabs {
  play(() => {
    tab = signed_in("admin").open_tab("/setup")
    expect tab.is_visible("No flocks yet.")
    for name in ["Suphan", "Bang Len"] {
      tab.type("Flock name", name)
      tab.click("Add flock")
    }

    tab.type("Incubator name", "Machine 1")
    tab.click("Add incubator")
    expect tab.texts(css(".flock-list b")) == ["Bang Len", "Suphan"]
    expect tab.texts(css(".incubator-list b")) == ["Machine 1"]
  })
}

test "two flocks can't share a name, though a flock and an incubator can" with scenarios {
  play(() => {
    admin = signed_in("admin")
    _ = admin.send(Server.register.add(:flock, named("North")))
    _ = admin.send(Server.register.add(:incubator, named("North")))
    expect admin.send(Server.register.add(:flock, named(" north "))) fails e
      and e.message == "That name is already on the list."
  })
}

test "a worker can't add to the register" with scenarios {
  play(() => {
    expect worker("nok").send(Server.register.add(:flock, named("North"))) fails e
      and e.kind is :forbidden
  })
}
