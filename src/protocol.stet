// The wire format, which is one JSON object on each line.
import format { Flat }
import json { Json }
import ./catalog { Name }
import ./dimension { Exponent }
import ./handles { Handle }
import ./readings { Readings }
import ./refusal { Refusal }
import ./simulation { Trials }
import ./steps { Distribution, Dof, Label }
import ./student { Coverage }

// The client chooses this, and the reply repeats it.
pub type RequestId = distinct Int
pub RequestId is Json

pub data Request is Json { id: RequestId, call: Flat<Call> }

pub type Call =
  | measure(Measure)
  | average(Average)
  | add(Operands)
  | subtract(Operands)
  | multiply(Operands)
  | divide(Operands)
  | power(Power)
  | sqrt(OneHandle)
  | exp(OneHandle)
  | ln(OneHandle)
  | estimate(Estimate)
  | certify(Certify)
  | simulate(Simulate)
  | cancel(Cancel)
  | release(OneHandle)
  | publish(Publish)
  | open(OneName)
  | withdraw(OneName)

pub Call is Json { tag = :member("op") }

pub type CoverageFactor = F64 where it > 0.0, "must be above 0"

pub data Measure {
  value: F64,
  uncertainty: F64,
  unit: Text,
  distribution: Distribution = :normal,
  label: Label = "",
  dof: Dof?,
  k: CoverageFactor = 1.0,
}

pub data Average { readings: Readings, unit: Text, label: Label = "" }
pub data Operands { left: Handle, right: Handle }
pub data Power { handle: Handle, exponent: Exponent }
pub data Estimate { handle: Handle, unit: Text? }
pub data Certify { handle: Handle, unit: Text?, coverage: Coverage = 0.9545 }

pub data Simulate {
  handle: Handle,
  unit: Text?,
  trials: Trials = 1_000_000,
  seed: Int?,
  coverage: Coverage?,
}

pub data Cancel { request: RequestId }
pub data Publish { name: Name, handle: Handle }
pub data OneName { name: Name }
pub data OneHandle is Json { handle: Handle }

// The result of a call that has nothing to return.
pub data Done is Json {}

pub fn is_blank(line: [u8]) -> Bool { line.all(byte => byte is ' ' | '\t' | '\r') }

// It's strict so that a misspelled field is refused, and doesn't silently take its default.
pub fn parse(line: [u8]) -> Request { json.decode_strict<Request>(line, accepts_non_finite: false) }

data Addressed is Json { id: RequestId }

// Finds the id of a request that may be wrong in other ways.
pub fn find_id(line: [u8]) -> RequestId? { json.try_decode<Addressed>(try line.utf8())?.id }

data Problem is Json { code: Text, message: Text }

pub fn success<T: Json>(id: RequestId, value: T) -> Text {
  json.object().put("id", id).put("result", value).finish() + "\n"
}

pub fn refusal(id: RequestId, reason: Refusal) -> Text { failure(id, reason.name, reason.message) }

data Failure { id: RequestId?, error: Problem }
Failure is Json { writes_null = true }

// Refuses one line. The id is null if the line has no usable one.
pub fn failure(id: RequestId?, code: Str, message: Str) -> Text {
  json.encode(Failure { id, error: Problem { code, message } }) + "\n"
}

// A connection's last line, which a client can tell by its having no `id` member at all.
pub fn goodbye(code: Str, message: Str) -> Text {
  json.object().put("error", Problem { code, message }).finish() + "\n"
}
