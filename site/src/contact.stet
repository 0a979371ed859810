// How to reach a neighbor: the links that show it, and the dialogs that set it.
import editing { Draft }
import icons { Icon }
import router
import widgets/dialog
import ../../src/neighbors { Contact }
import ./layout { Field }

pub view ContactLinks(contact: Contact) {
  <p class="row contact-links">
    if not contact.phone.is_blank() {
      <a href="tel:{contact.phone.replace(" ", "")}"><Icon name={icons.phone}/>{contact.phone}</a>
    }
    if not contact.email.is_blank() {
      <a href="mailto:{contact.email}"><Icon name={icons.mail}/>{contact.email}</a>
    }
    if contact.phone.is_blank() and contact.email.is_blank() {
      <span class="muted">"No phone or email in the book."</span>
    }
  </p>
}

pub view NewNeighborDialog(on.close) {
  var draft = Draft<Contact>.blank()

  <dialog.AlertDialog aria-label="New neighbor" on.close={on.close()}>
    <h2>"New neighbor"</h2>
    <form
      edits={edit @draft}
      key={1}
      on.submit={
        id = await Server.neighbors.add(form)
        form.reset()
        router.push("/neighbors/{id}")
      }
    >
      <ContactFields contact={edit @draft}/>
      <footer>
        <button type="button" on.click={on.close()}>"Cancel"</button>
        <button class="primary">"Add to the book"</button>
      </footer>
    </form>
  </dialog.AlertDialog>
}

pub view EditContactDialog(id: Text, contact: Contact, on.close) {
  var draft = Draft.of(contact)

  <dialog.AlertDialog aria-label="Contact details" on.close={on.close()}>
    <h2>"Contact details"</h2>
    <p class="muted">
      "A new occupant needs their own entry, since changing a name keeps the answers. Mark this neighbor as moved away, and add the new one to the book."
    </p>
    <form
      edits={edit @draft}
      key={id}
      on.submit={
        await Server.neighbors.update(id, form)
        await on.close()
      }
    >
      <ContactFields contact={edit @draft}/>
      <footer>
        <button type="button" on.click={on.close()}>"Cancel"</button>
        <button class="primary">"Save"</button>
      </footer>
    </form>
  </dialog.AlertDialog>
}

view ContactFields(edit contact: Draft<Contact>) {
  <Field label="Name" value={edit @contact.name} required autofocus autocomplete="off"/>
  <Field label="House, farm or business" value={edit @contact.place} autocomplete="off"/>
  <div class="pair">
    <Field label="Phone" type="tel" value={edit @contact.phone} autocomplete="off"/>
    <Field label="Email" type="email" value={edit @contact.email} autocomplete="off"/>
  </div>
  <label>
    "Good to know"
    <textarea
      value={edit @contact.notes}
      placeholder="Best after six. Two dogs, both friendly."
    ></textarea>
  </label>
}
