// An adjuster's decision on one line.
import server/scenarios
import ../main { with_server }
import ./helpers {
  amounts, approve, asked, enroll_company, is_conflict, naming, new_job, open_job, operator, reduce,
  reject, zero,
}

test "an adjuster approves, reduces or rejects each line by itself" with scenarios {
  with_server(() => {
    job = new_job()
    filed = job.file(List.filled(4, asked))
    less = amounts(3, 2, 420)
    for i, decision in [Text(approve), reduce(less), Text(reject)] {
      expect job.decide(filed.text_at("lines.{i}.id"), decision).status() == 201
    }

    seen = job.estimator.client.get("{job.path}/supplements/{filed.text_at("id")}")
    for i, (decision, approved) in [
      ("approved", asked),
      ("reduced", less),
      ("rejected", zero),
      ("pending", zero),
    ] {
      expect seen.text_at("lines.{i}.decision") == decision
      expect seen.json_at("lines.{i}.approved") == approved
    }
  })
}

test "a decision is refused from a shop or a stranger, or if it's unclear or comes second"
    with scenarios {
  with_server(() => {
    job = new_job()
    line = job.pending_line()
    path = "{job.path}/lines/{line}/decision"
    expect job.estimator.client.post(path, approve).status() == 403
    expect enroll_company("insurer", "cy").client.post(path, approve).status() == 404
    expect operator().post(path, approve).status() == 404
    expect open_job(job.estimator, job.adjuster, "van").decide(line, approve).status() == 404

    expect job.decide(line, `{"verdict":"reduce"}`).status() == 400
    expect job.decide(line, reduce(asked).replace("reduce", "approve")).status() == 400
    expect job.decide(line, reduce(zero)).status() == 400
    expect job.decide(line, reduce(amounts(5, 1, 1))).text_at("error") == "not_a_reduction"
    expect job.line(line).text_at("decision") == "pending"

    expect job.decide(line, reject).status() == 201
    expect job.decide(line, approve).text_at("error") == "already_decided"
  })
}

test "a decision names its request by a whole number from 0" with scenarios {
  with_server(() => {
    job = new_job()
    line = job.pending_line()
    expect job.decide(line, naming(-1, approve)).status() == 400
    expect job.decide(line, `{"verdict":"approve","revision":0.5}`).status() == 400
    for other in [1, Int.max_value()] {
      expect is_conflict(job.decide(line, naming(other, approve)), "stale_revision")
    }

    decided = job.decide(line, naming(0, approve))
    expect decided.int_at("revision") == 0 and decided.int_at("history.0.revision") == 0
    expect decided.json_at("first_requested") == asked
  })
}
