# Scorebook Against the Play Log

Reconciles a basketball scorebook with a second volunteer's play log.
