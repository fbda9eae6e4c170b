# Semaphore Reading Practice

A full-screen terminal program for scouts who are learning to read flag semaphore.
