// A request that waits for a lock holds one of the database's few connections. So an operator's
// requests take turns here first, where they hold nothing that another caller needs.
import error
import server/http
import server/slots
import ./access { Identity }

pub data ByOperator {}

pub ByOperator is http.Order<Identity> {
  fn answer(
    self,
    edit arrived: http.Arrived<Identity>,
    steps: http.OrderSteps<Identity>,
  ) -> http.Response {
    arrived.require_path()
    route = arrived.require_route()
    operator_id = arrived.caller()?.works_for else return arrived.run(steps, route)

    // Its writes all need its one lock, so a second could only wait.
    is_read = arrived.request().method is "GET" | "HEAD"
    (queue, at_once) = if is_read { ("reads", 3) } else { ("writes", 1) }

    // The wait ends with the request's time limit.
    slots.run_when_free("{queue} of {operator_id}", () => at_once, forever, f: () => {
      arrived.run(steps, route)
    }) else fail error.unavailable("the operator's earlier requests are still running")
  }
}
