// One class, for its tutor.
import editing { Draft }
import icons { Icon }
import messages
import router
import extra/data_table { column }
import widgets/dialog
import widgets/menus
import widgets/tabs
import ../../src/classes { ClassName, Member }
import ../../src/homework
import ./class_homework { HomeworkTable, SetHomeworkButton }
import ./layout { Shell }
import ./markbook_table { MarkbookTab }

table Tab  | title: Say {
  homework | :homework
  markbook | :markbook
  members  | :members
}

view ClassScreen(id: Text, edit tab: Tab = :homework) at "/classes/{id}" in Shell {
  live class = await Server.classes.register(id)
  live assigned = await Server.homework.of_class(id)

  <title>{@class.name}</title>
  <header>
    <hgroup>
      <h1><bdi>{@class.name}</bdi></h1>
      <p>{say(:code)}" "<strong class="class-code" dir="ltr">{@class.code}</strong></p>
    </hgroup>
    <div class="row"><ClassMenu id={id} name={@class.name}/><SetHomeworkButton class_id={id}/></div>
  </header>
  <tabs.Tabs
    id="class"
    aria-label={@class.name}
    items={Tab.all}
    selected={@tab}
    on.select={@tab = value}
  >
    view label(item) { {say(item.title)} }
  </tabs.Tabs>
  <tabs.Panel id="class">
    match @tab {
      :homework => <HomeworkTable rows={@assigned}/>
      :markbook => <MarkbookTab class_id={id}/>
      :members => <Members class_id={id} members={@class.members}/>
    }
  </tabs.Panel>
}

view ClassMenu(id: Text, name: ClassName) {
  var is_renaming = false

  <menus.Menu class="ghost icon" aria-label={say(:more)}>
    view label() { <Icon name={icons.ellipsis}/> }
    <menus.MenuItem on.click={@is_renaming = true}>{say(:rename)}</menus.MenuItem>
    <menus.MenuItem
      on.click={
        if await dialog.confirm(say(:replace_it), accept: say(:replace)) {
          await Server.classes.replace_code(id)
        }
      }
    >
      {say(:replace_code)}
    </menus.MenuItem>
    <menus.MenuItem
      on.click={
        if await dialog.confirm(say(:delete_it), accept: say(:delete), is_destructive: true) {
          await Server.classes.delete(id)
          router.push("/classes")
        }
      }
    >
      {say(:delete_class)}
    </menus.MenuItem>
  </menus.Menu>
  if @is_renaming {
    <RenameDialog id={id} name={name} on.close={@is_renaming = false}/>
  }
}

view RenameDialog(id: Text, name: ClassName, on.close) {
  var draft = Draft.of(name)

  <dialog.Dialog aria-label={say(:rename)} on.close={on.close()}>
    <form
      edits={edit @draft}
      key={id}
      on.submit={
        await Server.classes.rename(id, form)
        await on.close()
      }
    >
      <div><label>{say(:name)} <input dir="auto" autofocus value={edit @draft}/></label></div>
      <footer>
        <button type="button" on.click={on.close()}>{say(:cancel)}</button>
        <button class="primary">{say(:save)}</button>
      </footer>
    </form>
  </dialog.Dialog>
}

view Members(class_id: Text, members: List<Member>) {
  live columns = [column("name", say(:name)), data_table.actions_column(say(:actions), width: 110)]
  live table = data_table.table(members, member => member.id, @columns, default_sort: "name")

  if members.is_empty() {
    <p class="empty">{say(:no_members)}</p>
    return
  }
  <data_table.Table table={@table} label={say(:members)}>
    view cell(member, field) {
      if field == "name" {
        <bdi class="member">{member.name}</bdi>
      } else {
        <RemoveButton class_id={class_id} member={member}/>
      }
    }
  </data_table.Table>
  <data_table.Footer table={@table}/>
}

view RemoveButton(class_id: Text, member: Member) {
  <button
    class="ghost small"
    aria-label={say(:remove_this(member.name))}
    on.click={
      if await dialog.confirm(say(:remove_it(member.name)), accept: say(:remove)) {
        await Server.classes.remove_member(class_id, member.id)
      }
    }
  >
    {say(:remove)}
  </button>
}

table Say                 | text: Literal? {
  code                    | `Students join with the code`
  more                    | `More`
  rename                  | `Rename`
  name                    | `Name`
  cancel                  | `Cancel`
  save                    | `Save`
  replace_code            | `Replace the code`
  replace_it              | `Replace the code? The old one stops working, and members stay.`
  replace                 | `Replace`
  delete_class            | `Delete the class`
  delete_it               | `Delete this class, and cancel all of its homework? That can't be undone.`
  delete                  | `Delete`
  homework                | `Homework`
  markbook                | `Markbook`
  members                 | `Members`
  no_members              | `Nobody has joined yet. Give your students the code.`
  actions                 | `Actions`
  remove                  | `Remove`
  remove_this(name: Text) | `Remove {name}`
  remove_it(name: Text)   | `Remove {name}? They can rejoin unless you also replace the code.`
}

Say is translated
