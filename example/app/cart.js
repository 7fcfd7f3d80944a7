/* TODO(bob): drop the polyfill when #57 closes
 * or after 2027-06-30, whichever comes first */
import "./polyfill.js";

// HACK: delete once the client signs off
const discount = 0;
