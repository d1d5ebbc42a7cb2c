// A worksheet's options, which the chief engineer adds, edits and removes.
import editing { Draft }
import icons { Icon }
import ../../share/figures { Option }
import ../../src/options
import ../../src/worksheets { Sheet }
import ./layout { Field, FormButtons, FormDialog, TextArea }
import ./row_buttons { RowButtons }

pub view OptionList(sheet: Sheet) {
  var is_adding = false

  <section class="stack">
    <header class="row">
      <hgroup><h2>"Options"</h2><p>"The designs to choose among."</p></hgroup>
      if sheet.may_lead {
        <button class="end" on.click={@is_adding = true}>
          <Icon name={icons.plus}/>"Add an option"
        </button>
      }
    </header>
    if sheet.figures.options.is_empty() {
      <div class="empty"><Icon name={icons.shapes}/><h3>"There are no options yet."</h3></div>
    }
    <ul class="list options">
      for id, option in sheet.figures.options key id {
        <OptionRow sheet={sheet} id={id} option={option}/>
      }
    </ul>
  </section>
  if @is_adding {
    <AddDialog sheet_id={sheet.id} on.close={@is_adding = false}/>
  }
}

view OptionRow(sheet: Sheet, id: Text, option: Option) {
  var is_editing = false

  <li>
    <div><strong>{option.name}</strong><small class="prose">{option.description}</small></div>
    if sheet.may_lead {
      <RowButtons sheet={sheet} target={:option(id)} on.edit={@is_editing = true}/>
    }
    if @is_editing {
      <EditDialog sheet_id={sheet.id} id={id} option={option} on.close={@is_editing = false}/>
    }
  </li>
}

view AddDialog(sheet_id: Text, on.close) {
  var draft = Draft<Option>.blank()

  <FormDialog title="Add an option" on.close={on.close()}>
    <form
      edits={edit @draft}
      key={sheet_id}
      on.submit={
        _ = await Server.options.add(sheet_id, form)
        on.close()
      }
    >
      <Fields draft={edit @draft}/>
      <FormButtons submit="Add" on.cancel={on.close()}/>
    </form>
  </FormDialog>
}

view EditDialog(sheet_id: Text, id: Text, option: Option, on.close) {
  var draft = Draft.of(option)

  <FormDialog title="Edit an option" on.close={on.close()}>
    <form
      edits={edit @draft}
      key={id}
      on.submit={
        await Server.options.update(sheet_id, id, form)
        on.close()
      }
    >
      <Fields draft={edit @draft}/>
      <FormButtons submit="Save" on.cancel={on.close()}/>
    </form>
  </FormDialog>
}

view Fields(edit draft: Draft<Option>) {
  <Field label="Name" value={edit @draft.name} required autofocus/>
  <TextArea label="Description" value={edit @draft.description}/>
}
