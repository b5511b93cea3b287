// The frame around the screens that need an account.
import avatar { Avatar }
import icons { Icon }
import router
import ../../src/account
import ../../src/contest_queue
import ./layout { Layout }

pub view Shell(children: view()) in Layout {
  live me = await Server.account.me()

  // Shows what other people have done meanwhile.
  task live { await Server.follow_changes() }

  <div class="shell">
    <header class="dark" class.manager={@me.role is :manager}>
      <a class="brand" href="/" aria-label="Quarry scale">
        <Icon name={icons.mountain}/><span>"Quarry scale"</span>
      </a>
      <nav>
        if @me.role is not :driver {
          <Tab path="scale" icon={icons.scale}>"Scale"</Tab>
          <Tab path="drivers" icon={icons.truck}>"Drivers"</Tab>
        }
        if @me.role is :manager {
          <Tab path="log" icon={icons.scroll_text}>"Log"</Tab>
          <ContestsTab/>
        }
        if @me.role is :driver or @me.driver_id is not none {
          <Tab path="record" icon={icons.clipboard_list}>"My record"</Tab>
        }
        <Tab path="rules" icon={icons.book_open}>"Rules"</Tab>
        if @me.role is :manager {
          <Tab path="people" icon={icons.users}>"People"</Tab>
        }
      </nav>
      <div class="row">
        <a class="me" href="/account" aria-label="Your account">
          <Avatar name={@me.name}/>
          <span class="wide-only">{@me.name}</span>
        </a>
        <button class="ghost small" on.click={Server.sign_out("/")}>"Sign out"</button>
      </div>
    </header>
    <main class="flow">children()</main>
  </div>
}

view Tab(path: Str, icon: icons.Drawing, children: view()) {
  <a href="/{path}" aria-current={if router.segments().first() == path { "page" }}>
    <Icon name={icon}/>
    children()
  </a>
}

view ContestsTab() {
  live waiting = Server.contest_queue.waiting_count()

  <Tab path="contests" icon={icons.gavel}>
    "Contests"
    if @waiting is some(count) and count > 0 { <span class="badge count">"{count}"</span> }
  </Tab>
}
