// Hands the person a file to keep.
import browser

pub fn download(name: Str, text: Str) { Files.download(File([text], name)) }
