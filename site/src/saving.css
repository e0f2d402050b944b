/* The notice of a failed save has a Dismiss button, and needs no × after it. */
.notices :global([data-kind="error"] button + .toast-dismiss) { display: none }
