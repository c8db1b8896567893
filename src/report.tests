import ./stories { trace_of }

// Rates and fraud are called together, fraud calls maps, and nobody waits for the audit.
const quote =
  "0 call 1 quote, 250 start 1, 1000 call 2 rates 1, 1000 start 2, 1000 call 3 fraud 1, "
    + "5000 start 3, 6000 call 4 maps 3, 6000 start 4, 8000 cast 5 audit 2, 9000 answer 2, "
    + "16000 answer 4, 19000 answer 3, 20001 answer 1"

test "a path lists its pieces in order" {
  expect critical_path(trace_of(quote)).lines() == [
    "request 1 quote answered total=20.001",
    "piece 1 quote queue at=0.000 took=0.250",
    "piece 1 quote work at=0.250 took=0.750",
    "piece 3 fraud queue at=1.000 took=4.000",
    "piece 3 fraud work at=5.000 took=1.000",
    "piece 4 maps work at=6.000 took=10.000",
    "piece 3 fraud work at=16.000 took=3.000",
    "piece 1 quote work at=19.000 took=1.001",
  ]
}

test "a tree shows every call under its caller, with its blame" {
  expect tree(trace_of(quote)).lines() == [
    "request 1 quote answered total=20.001",
    "call 1 quote waited answered at=0.000 queued=0.250 ran=19.751 blame=2.001",
    "  call 2 rates waited answered for=1 at=1.000 queued=0.000 ran=8.000 blame=0.000",
    "    call 5 audit cast unfinished for=2 at=8.000 queued=12.001 ran=0.000 blame=0.000",
    "  call 3 fraud waited answered for=1 at=1.000 queued=4.000 ran=14.000 blame=8.000",
    "    call 4 maps waited answered for=3 at=6.000 queued=0.000 ran=10.000 blame=10.000",
  ]
}
