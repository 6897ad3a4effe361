// Compares the whole server with the plain model.
import server/scenarios { power_loss, start }
import /src/model
import ./stage { ask, datagram_of, send, send_datagram, with_server }

with scenarios

// Elsewhere the model is compared with tables in memory. Here the rows and their index are on disk,
// and each change has to pass the store's rules.
test "the server's replies match the model, across power losses" (seed: u32) {
  set_time_limit(120s)
  with_server(() => {
    for steps in model.make_steps(seed).chunks_by(step => step is :ask(_, _)) {
      var questions = List<Text>(), replies = List<Text>()
      for step in steps {
        match step {
          :send(host, number, part, reply) => {
            expect send_datagram("hosts", datagram_of(host, number, part)) == reply
          }
          :command(line, reply) => expect ask(line) == reply.join("\n")
          :ask(question, reply) => {
            questions.push(question)
            replies.append(reply)
          }
        }
      }

      if questions.is_empty() { continue }
      power_loss()
      start([])
      expect ask(questions.join("\n")) == replies.join("\n")
    }
  })
}
