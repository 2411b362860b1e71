// The hotel's departments, which an admin sets up.
import ../../src/account
import ../../src/departments { Department }
import ./layout { Shell }

view DepartmentsScreen() at "/" in Shell {
  live all = await Server.departments.list()
  live is_admin = await Server.account.is_admin()

  <title>"Departments"</title>
  <header>
    <h1>"Departments"</h1>
    if @is_admin { <NewDepartmentForm/> }
  </header>
  if @all.is_empty() {
    <p class="empty">"There are no departments yet. An admin adds them here."</p>
  }
  <div class="cards">
    for department in @all { <DepartmentCard department={department}/> }
  </div>
}

view NewDepartmentForm() {
  <form
    class="row"
    on.submit={
      _ = await Server.departments.add(form)
      form.reset()
    }
  >
    <div><input name="name" aria-label="New department" placeholder="Housekeeping" required/></div>
    <button class="primary">"Add department"</button>
  </form>
}

view DepartmentCard(department: Department) {
  <article class="card stack department color-{department.color}">
    <h2>{department.name}</h2>
  </article>
}
