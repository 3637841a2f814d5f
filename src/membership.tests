// The screens for making, joining and leaving a class.
import test_tabs { css }
import server/scenarios
import ./classes
import ./helpers/classroom { class_of, code_of }
import ./helpers/users { joined, tutor }
import ./main { play }

with scenarios, test_tabs

test "a student is shown the class and what its tutor will see, and then joins and leaves" {
  play(() => {
    tarek = tutor()
    id = class_of(tarek, [joined("omar")])
    tab = joined("salma").open_tab("/")
    tab.click("Classes")
    expect not tab.is_visible("Make a class")
    tab.type("Class code", "ABCD2345")
    tab.click("Find the class")
    expect tab.has_text(css("form"), "No class has that code.")

    tab.type("Class code", code_of(tarek, id).lower_ascii())
    tab.click("Find the class")
    expect tab.texts(css("dialog hgroup > *")) == ["Prep 1", "Taught by tarek"]
    expect tab.has_text(css("dialog"), "will see your name and your homework answers")
    expect tarek.send(Server.classes.register(id)).members.size == 1
    tab.click("Join the class")
    expect tab.texts(css(".joined bdi")) == ["Prep 1", "tarek"]
    expect not tab.received_text().contains("omar")

    tab.click("Leave Prep 1")
    tab.click(css("dialog button", text: "Leave"))
    expect tab.count(css(".joined")) == 0
  })
}

test "a tutor makes a class, renames it, replaces its code, removes a member and deletes it" {
  play(() => {
    tab = tutor().open_tab("/classes")
    tab.type("New class's name", "Prep 1")
    tab.click("Make a class")
    code = copy tab.texts(css(".class-code"))[0]
    for name in ["salma", "Omar", "mona"] { joined(name).send(Server.membership.join(code)) }

    tab.click("More")
    tab.click("Rename")
    tab.type(css("dialog input"), "Prep 1A")
    tab.click("Save")
    expect tab.texts(css("h1")) == ["Prep 1A"] and tab.count(css("dialog")) == 0
    tab.click("More")
    tab.click("Replace the code")
    tab.click("Replace")
    expect tab.texts(css(".class-code")) != [code]

    tab.click("Members")
    expect tab.texts(css(".member")) == ["mona", "Omar", "salma"]
    tab.click("Remove Omar")
    tab.click(css("dialog button", text: "Remove"))
    tab.click("Classes")
    expect tab.texts(css(".taught li > *")) == ["Prep 1A", "2 members"]

    tab.click("Prep 1A")
    tab.click("More")
    tab.click("Delete the class")
    tab.click("Delete")
    expect tab.address() == "/classes" and tab.count(css(".taught li")) == 0
  })
}
