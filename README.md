# Mail Sender Policy Tracer

An HTTP service on Postgres that follows domains' nested lists of permitted mail senders.
