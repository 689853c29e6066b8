import test_tabs { css, in_row }
import server/scenarios
import ./account { manager, worker }
import ./main { play }

fn named(name: Str) -> EntryDetails { EntryDetails { name, note: "" } }

test "flocks and incubators are listed apart, by name" with scenarios, test_tabs {
  play(() => {
    tab = manager("malee").open_tab("/setup")
    expect tab.is_visible("No flocks yet.")
    for name in ["Suphan", "Bang Len"] {
      tab.type("Flock name", name)
      tab.click("Add flock")
    }

    tab.type("Incubator name", "Machine 1")
    tab.click("Add incubator")
    expect tab.texts(css(".flock-list b")) == ["Bang Len", "Suphan"]
    expect tab.texts(css(".incubator-list b")) == ["Machine 1"]
  })
}

test "two flocks can't share a name, though a flock and an incubator can" with scenarios {
  play(() => {
    malee = manager("malee")
    _ = malee.send(Server.register.add(:flock, named("North")))
    _ = malee.send(Server.register.add(:incubator, named("North")))
    expect malee.send(Server.register.add(:flock, named(" north "))) fails e
      and e.message == "That name is already on the list."
  })
}

test "a flock isn't listed twice because its name was typed another way, or with no name"
    with scenarios {
  play(() => {
    malee = manager("malee")
    _ = malee.send(Server.register.add(:flock, named("บ้านแพ้ว")))
    expect malee.send(Server.register.add(:flock, named("บ้านเเพ้ว"))) fails e
      and e.message == "That name is already on the list."
    expect malee.send(Server.register.add(:flock, named("\u{200e}"))) fails e
      and e.message == "Enter a name of up to 40 characters."
  })
}

test "a tone mark that's typed after ำ doesn't make another flock" with scenarios {
  play(() => {
    malee = manager("malee")
    _ = malee.send(Server.register.add(:flock, named("หนอง\u{e19}\u{e49}\u{e33}ใส")))
    expect malee.send(Server.register.add(:flock, named("หนอง\u{e19}\u{e33}\u{e49}ใส"))) fails e
      and e.message == "That name is already on the list."
  })
}

test "a manager renames a flock, but not to another's name, and retires it"
    with scenarios, test_tabs {
  play(() => {
    malee = manager("malee")
    for name in ["North", "South"] { _ = malee.send(Server.register.add(:flock, named(name))) }
    tab = malee.open_tab("/setup")
    name_field = css("dialog form > div:first-child input")
    tab.click(in_row("North", "Edit"))
    tab.type(name_field, "south")
    tab.click("Save")
    expect tab.has_text(css("dialog"), "That name is already on the list.")
    tab.type(name_field, "West")
    tab.click("Save")
    expect tab.texts(css(".flock-list b")) == ["South", "West"]

    tab.click(in_row("West", "Retire"))
    expect malee.send(Server.register.list(:flock)).map(it => it.is_retired) == [true, false]
    tab.click("Restore")
    expect not tab.is_visible("Retired")
  })
}

test "a worker can read the register, but can't change it" with scenarios {
  play(() => {
    id = manager("malee").send(Server.register.add(:flock, named("North")))
    nok = worker("nok")
    north = Seen.of(nok.send(Server.register.list(:flock))[0])
    renaming = Edit.of(named("North"), named("West"))
    expect nok.send(Server.register.add(:flock, named("South"))) fails e and e.kind is :forbidden
    expect nok.send(Server.register.update(id, renaming)) fails e and e.kind is :forbidden
    expect nok.send(Server.register.set_retired(north, true)) fails e and e.kind is :forbidden
  })
}
