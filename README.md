# Return Envelope Image Index

An HTTP service that aligns a sorting machine's envelope photographs with its log. See SPEC.md.
