// One matter, for its mediator or either of its lawyers.
import editing { Draft }
import icons { Icon }
import widgets/dialog
import widgets/menus
import ../../src/matters
import ../../src/overview { Overview }
import ./attendance { Attendance }
import ./layout { Field, Shell }
import ./pasting { clean_paste }
import ./preparation { Preparation }
import ./round_tabs { RoundTabs }
import ./status_badge { StatusBadge }
import ./welcome { HowItWorks }

view MatterScreen(id: Text) at "/matters/{id}" in Shell {
  live matter = await Server.overview.get(id)

  action close() {
    skip if running

    detail = "It ends with no settlement, and can't be opened again."
    if await dialog.confirm(
      "Close this matter?",
      detail: detail,
      accept: "Close it",
      is_destructive: true,
    ) {
      await Server.matters.close(id)
    }
  }

  <title>{@matter.heading.title}</title>
  <main class="flow">
    <header>
      <hgroup>
        <h1>{@matter.heading.title}</h1>
        if not @matter.heading.background.is_blank() {
          <p class="prose">{@matter.heading.background}</p>
        }
      </hgroup>
      <div class="row">
        <StatusBadge status={@matter.status}/>
        if @matter.may_close { <MatterMenu matter={@matter} on.close={close()}/> }
      </div>
    </header>
    <Attendance matter={@matter}/>
    if @matter.status is :closed {
      <p class="alert">"The mediator has closed this matter without a settlement."</p>
    } else if @matter.status is :out_of_rounds {
      <div class="alert warning row">
        <span>"This matter has had its {@matter.rounds.size} rounds, and can't have another."</span>
        if @matter.may_close {
          <button class="primary end screen-only" on.click={close()}>"Close the matter"</button>
        }
      </div>
    }
    if not @matter.rounds.is_empty() {
      <RoundTabs matter={@matter}/>
    } else if @matter.may_prepare {
      <section class="stack"><Preparation matter={@matter}/></section>
    } else if @matter.status is not :closed {
      <section class="stack">
        <hgroup>
          <h2>"Waiting for the first round"</h2>
          <p>"The clauses will appear here when the mediator opens it."</p>
        </hgroup>
        <HowItWorks/>
      </section>
    }
  </main>
}

view MatterMenu(matter: Overview, on.close) {
  var is_editing = false

  <menus.Menu aria-label="More" class="ghost icon">
    view label() { <Icon name={icons.ellipsis}/> }
    if matter.rounds.is_empty() {
      <menus.MenuItem on.click={@is_editing = true}>"Edit title and background"</menus.MenuItem>
    }
    <menus.MenuItem on.click={on.close()}>"Close the matter"</menus.MenuItem>
  </menus.Menu>
  if @is_editing {
    <HeadingDialog matter={matter} on.close={@is_editing = false}/>
  }
}

view HeadingDialog(matter: Overview, on.close) {
  var draft = Draft.of(matter.heading)

  <dialog.Dialog aria-label="Title and background" on.close={on.close()}>
    <form
      edits={edit @draft}
      key={matter.id}
      on.submit={
        await Server.matters.describe(matter.id, form)
        on.close()
      }
    >
      <h2>"Title and background"</h2>
      <Field label="Title" value={edit @draft.title} required/>
      <label>
        "Background"
        <textarea value={edit @draft.background} on.paste={clean_paste(event)}></textarea>
      </label>
      <footer>
        <button type="button" on.click={on.close()}>"Cancel"</button>
        <button class="primary">"Save"</button>
      </footer>
    </form>
  </dialog.Dialog>
}
