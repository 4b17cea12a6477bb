.loans { margin: 0; padding-inline-start: 1.1rem; color: #cbc3e0; }
.loans li { margin: 0; line-height: 1.4; }
