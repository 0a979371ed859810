// A yes or an exception lasts only as long as what it was given for.
import server/scenarios { TestClient }
import ../share/terms { lasting }
import ./answers { Forest, say, small_forest }
import ./booking { book_from }
import ./history
import ./jobs
import ./main { play }
import ./planning { change_plan }

// The job takes three days within April 1 to 10, and both neighbors have agreed.
pub fn agreed_forest() -> Forest {
  forest = small_forest()
  Forest { manager, lena, morag, tom, job } = copy forest
  change_plan(manager, job, plan => {
    plan.description = "Two trucks a day"
    plan.terms = lasting(3, "04-01", "04-10")
  })

  for id in [morag, tom] { say(lena, job, id, :agreed) }
  forest
}

// The same job, booked for April 5 to 7.
pub fn agreed_and_booked() -> Forest {
  forest = agreed_forest()
  book_from(forest.manager, forest.job, "04-05")
  forest
}

test "new words aren't saved over a yes unless the manager says what they mean" with scenarios {
  play(() => {
    Forest { manager, job, .. } = agreed_and_booked()
    (page, history) = (Server.jobs.one(job), Server.history.entries(job))
    before = (manager.send(page), manager.send(history))
    is_title = each(false, true)
    expect change_plan(manager, job, plan => {
      if is_title { plan.title = "Blasting" } else { plan.description = "Blasting all night" }
    }) fails e and e.kind is :invalid

    expect (manager.send(page), manager.send(history)) == before
  })
}
