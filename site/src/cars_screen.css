.driver { display: grid; max-width: 12rem; padding-block: 0.3rem; line-height: 1.3 }
.driver > * { overflow: hidden; text-overflow: ellipsis }
