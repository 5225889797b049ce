# Repair Supplement Approvals

An HTTP service where a body shop asks for additions to an estimate, the insurer decides them line by line, and invoices stay within what's approved.

    stet build
    OPERATOR_TOKENS=operator:a-long-random-secret tmp/main    # serves http://127.0.0.1:8080
